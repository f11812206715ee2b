// The afternoons that were seen through to four o'clock, which the browser keeps.
import fields
import json { Json }
import storage
import ./model/afternoon { Afternoon }
import ./model/particles { AfternoonNumber }
import ./model/starts { Start }

const attempts_kept = 20

pub data Attempt {
  // The first attempt on this browser is 1.
  ordinal: u32,
  number: AfternoonNumber,
  start: Start,
  arrived: u32,
  sensitive_percent: u32,
  // This is in tenths of a trail a minute.
  rate: u32?,
  // Only a drill has one.
  score: u32? = none,
}

pub Attempt is Json
pub Attempt is fields.Fields

data Notebook { attempts: List<Attempt> = [] }
Notebook is Json

live saved = storage.slot("cloud-chamber-notebook", Notebook {})

// The newest comes first.
pub live attempts = @saved.value.attempts

pub fn note(afternoon: Afternoon) {
  @saved.change(notebook => {
    notebook.attempts.insert(0, Attempt {
      ordinal: (notebook.attempts.first()?.ordinal else 0) + 1,
      number: afternoon.number,
      start: afternoon.start,
      arrived: u32(afternoon.arrived),
      sensitive_percent: u32(afternoon.tally.sensitive_percent()),
      rate: afternoon.tally.estimate().map(estimate => u32(estimate.rate)),
      score: afternoon.marks().map(marks => u32(marks.score)),
    })

    notebook.attempts.truncate(attempts_kept)
  })
}
