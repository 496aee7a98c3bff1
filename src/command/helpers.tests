// Runs the real main on a simulated machine, and builds the output that the tests expect of it.
import server/scenarios
import /src/main
import /src/samples { data_block, readout, repeat_of }

pub fn with_tool(scene: fn()) { scenarios.run(main.main, autostart: false, scene) }

pub const values_header = "capture,message,meter,address,part,value,unit"

pub fn lines(texts: [Str]) -> Text { texts.map(text => "{text}\n").join("") }

// What standard error has for the capture that's called `name`.
pub fn problems(name: Str, texts: [Str]) -> Text {
  texts.map(text => "readout: {name}: {text}\n").join("")
}

// A good readout, with its table written out by hand.
pub data Sample { meter: Text, data: Text, rows: Text }

pub fn Sample.bytes(self) -> List<u8> { readout(@meter, @data) }
pub fn Sample.block(self) -> List<u8> { data_block(@data) }
pub fn Sample.repeat(self) -> List<u8> { repeat_of(@data) }

// What standard output has for it, as a message of the capture that's called `name`.
pub fn Sample.shown(self, name: Str, number: Int, offset: Int) -> Text {
  "{name}: message {number} at byte {offset} from {@meter}\n{@rows}\n"
}

// It's 24 bytes long.
pub const tiny = Sample {
  meter: "/ISK5",
  data: "F.F(00*x)\r\n!\r\n",
  rows: lines(["ADDRESS  VALUE  UNIT", "F.F      00     x"]),
}

// It's 53 bytes long.
pub const lgz = Sample {
  meter: "/LGZ4ZMD",
  data: "0.0.0(00471100)\r\n1.8.0(0012.50*kWh)\r\n!\r\n",
  rows: lines(["ADDRESS  VALUE     UNIT", "0.0.0    00471100", "1.8.0    0012.50   kWh"]),
}

pub const isk = Sample {
  meter: "/ISK5MT174",
  data: "0.0.0(0815)\r\n1.8.0(007.0*kWh)\r\n!\r\n",
  rows: lines(["ADDRESS  VALUE  UNIT", "0.0.0    0815", "1.8.0    007.0  kWh"]),
}

pub const seven_kwh = Sample {
  meter: "/LGZ4ZMD",
  data: "1.8.0(7*kWh)\r\n!\r\n",
  rows: lines(["ADDRESS  VALUE  UNIT", "1.8.0    7      kWh"]),
}

// The tiny readout and a byte of filler, which make 25 bytes.
pub fn good() -> List<u8> { tiny.bytes() + ['\n'] }

// A readout that fails its check.
pub fn damaged() -> List<u8> {
  readout("/ABC5X", "1.8.0(0007.0*kWh)\r\n!\r\n").replace("7", "8")
}
