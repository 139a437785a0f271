// One recording's progress.
import server/store
import ./units { Width }

pub type Recording { pub readonly width: Width }

pub Recording is store.Row

pub fn Recording.new(width: Width) -> Recording { Recording { width } }
