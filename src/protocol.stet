// What goes over a socket. A terminal sends one command on each line, and the reply to each ends
// with a line that says whether it was accepted.

pub const max_line_bytes = 1024  // This counts the line's ending.

pub const accepted = "ok"
pub const refusal_prefix = "refused: "

// This marks a line that isn't part of a reply, such as what another terminal did.
pub const news_prefix = "* "

// The last news of a session that ends properly.
pub const goodbye = "The session is over."

pub fn reply(lines: [Text]) -> Text { lines.map(line => "{line}\n").join("") + "{accepted}\n" }
pub fn refusal(reason: Str) -> Text { "{refusal_prefix}{reason}\n" }
pub fn news(lines: [Text]) -> Text { lines.map(line => "{news_prefix}{line}\n").join("") }
