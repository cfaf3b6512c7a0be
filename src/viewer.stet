// Who is at a terminal. package.stet lets only the daemon's loop say that it's the game master.

pub type Viewer { pub readonly is_master: Bool }

pub fn Viewer.player() -> Viewer { Viewer { is_master: false } }
pub fn Viewer.master() -> Viewer { Viewer { is_master: true } }
