// Everything that lives on the plain. It knows nothing of the page or the GPU.
import ./sky { Sky }

pub type World { pub readonly time: F64 = 0.0 }

pub fn World.new() -> World { World { time: 12.0 } }

pub fn World.sky(self) -> Sky { Sky.at(@time) }

pub fn World.step(edit self, seconds: F32) { @time += seconds }
