// The event loop. It owns the session and every connection, and carries out one command at a time.
import conns { Conns }
import io
import net
import sockets
import streams
import tasks
import ./folder
import ./protocol
import ./session { Session }
import ./story { Story }
import ./viewer { Viewer }
import ./words

const max_terminals = 64  // on each socket
const goodbye_timeout = 2s

const limits = conns.Limits {
  max_unsent_bytes: 4 << 20,
  // The spare one is for telling a newcomer that there's no room.
  max_connections: 2 * max_terminals + 1,
  idle_timeout: forever,  // A player may only listen, all evening.
  write_timeout: forever,
}

type TerminalId = Int

type Terminal {
  viewer: Viewer,
  lines: streams.LineReader = streams.LineReader.new(protocol.max_line_bytes),
  unread: List<u8> = [],
  // While this is set, the connection is paused, so a terminal can't fill the daemon's memory.
  has_input: Bool = false,
  has_finished: Bool = false,
}

type Daemon {
  session: Session,
  connections: Conns<TerminalId> = Conns<TerminalId>.new(limits),
  terminals: Map<TerminalId, Terminal> = Map(),
  next_id: TerminalId = 0,
  is_closing: Bool = false,
}

// Keeps the campaign's time until the game master closes the session, or a signal arrives.
pub fn run(campaign_folder: Path, signals: sockets.SignalQueue) {
  // Once it has started, it reaches files only through folders that it holds open. A path may lead
  // to another campaign by then.
  claim never uses files except [
    folder.occupy,
    folder.listen_for_players,
    folder.listen_for_master,
    io.Folder.read,
    io.Folder.save,
    io.Folder.remove,
  ]

  home = folder.occupy(campaign_folder)
  var daemon = Daemon { session: Session.open(take home.private) }
  players = folder.listen_for_players(campaign_folder)
  master = folder.listen_for_master(campaign_folder)
  Log.line("ready")

  while not daemon.is_closing {
    patience = if daemon.terminals.any((_, terminal) => terminal.has_input) { 0s } else { forever }
    (_, signal) = tasks.race(
      () => daemon.connections.wait_and_accept([master.id(), players.id()]),
      () => signals.next(patience),
    )
    if signal is not none { break }
    while daemon.connections.next() is some(event) { daemon.handle(event, master.id()) }

    // Each terminal gets one command in a round, so one that floods can't starve the others.
    for id in daemon.terminals.keys() { daemon.take_turn(id) }
  }

  daemon.say_goodbye()
  if not daemon.is_closing { daemon.session.save_again() }  // `close` saves before it's answered.
  folder.remove_sockets(home.top, campaign_folder)
}

fn Daemon.handle(edit self, take event: conns.Event<TerminalId>, master_listener: net.ConnId) {
  match take event {
    :accepted(connection, listener) => @admit(connection, listener == master_listener)
    :data(id, bytes) => if edit @terminals.get(id) is some(terminal) {
      terminal.unread.append(bytes)
      terminal.has_input = true
      @connections.pause(id, true)
    }
    :read_closed(id) => if edit @terminals.get(id) is some(terminal) {
      terminal.has_finished = true
      terminal.has_input = true
    }
    :closed(id, _) => @terminals.retain((other, _) => other != id)
    :writable(_) => {}
  }
}

fn Daemon.admit(edit self, take connection: net.Conn, is_master: Bool) {
  is_stranger = is_master and not folder.peer_is_this_user(connection)
  id = @next_id
  @next_id += 1
  if not @connections.add(id, connection) { panic("a connection is accepted only if it fits") }
  if is_stranger { return @turn_away(id, "this socket is the game master's") }
  if @terminals.count((_, other) => other.viewer.is_master == is_master) >= max_terminals {
    return @turn_away(id, "too many terminals are connected")
  }

  @terminals[id] = Terminal { viewer: if is_master { Viewer.master() } else { Viewer.player() } }
}

fn Daemon.turn_away(edit self, id: TerminalId, reason: Str) {
  @send(id, protocol.refusal(reason))
  @connections.close(id)
}

fn Daemon.take_turn(edit self, id: TerminalId) {
  edit terminal = @terminals.get(id) else return
  if @is_closing or not terminal.has_input { return }

  // A last line with no ending is never carried out, since it may have been cut short.
  has_line = terminal.lines.next_from_buffer(edit terminal.unread, ended: false) catch _ {
    return @send(id, protocol.refusal("that line is too long"))
  }

  if has_line { return @carry_out(id, copy terminal.lines.line()) }
  terminal.has_input = false
  @connections.pause(id, false)
  if terminal.has_finished { @connections.close(id) }
}

fn Daemon.carry_out(edit self, id: TerminalId, line: [u8]) {
  match @session.carry_out(@terminals[id].viewer, line) {
    :refused(reason) => @send(id, protocol.refusal(reason))
    :answered(lines) => @send(id, protocol.reply(lines))
    :changed(news) => @broadcast(id, (tale, viewer) => words.tell(news, tale, viewer))
    :undone(news) => @broadcast(id, (tale, viewer) => words.take_back(news, tale, viewer))
    :closed => {
      @send(id, protocol.reply([]))
      @is_closing = true
    }
  }
}

// Words the news for each terminal's own viewer. For the one that caused it, it's the reply.
fn Daemon.broadcast(edit self, cause: TerminalId, wording: fn(Story, Viewer) -> List<Text>) {
  for id in @terminals.keys() {
    lines = wording(@session.story, @terminals[id].viewer)
    @send(id, if id == cause { protocol.reply(lines) } else { protocol.news(lines) })
  }
}

// A terminal that has stopped reading is cut off, and the others play on.
fn Daemon.send(edit self, id: TerminalId, text: Str) {
  if @connections.send(id, text) is :full { @connections.abort(id) }
}

fn Daemon.say_goodbye(edit self) {
  for id in @terminals.keys() {
    @send(id, protocol.news([protocol.goodbye]))
    @connections.pause(id, false)
    @connections.close(id)
  }

  tasks.limit_waits(goodbye_timeout, () => {
    while not @connections.is_empty() and not tasks.is_canceled() {
      @connections.wait()
      while @connections.next() is not none {}
    }
  })
}
