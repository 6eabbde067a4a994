// The groups in generated histories. There are few, so that two steps often name the same one.
import ./group { Name }

pub type Rack = a | b | c | d

pub fn Rack.group_name(self) -> Name { Name.of(@name) else panic("a rack's name is one letter") }
