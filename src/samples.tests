// Helpers and sample data that the tests share.
import time { Date }
import ./program { PartsLists, Program, SerialRange }

pub fn date(text: Str) -> Date { Date.parse(text) else panic("{text} isn't a date") }

pub fn gearbox_program() -> Program {
  Program {
    name: "Gearbox extension",
    serials: [SerialRange { prefix: "GX", first: 1000, last: 1999 }],
    hour_limit: 3000,
    parts: PartsLists {
      covered: ["GEARBOX"],
      resulting_damage: ["PUMP"],
      supplies: ["OIL"],
      routine: ["FILTER"],
    },
  }
}
