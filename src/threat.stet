// What the coming turn's rain could do to the room under one section.
import ./job { Job, ceiling_limit }
import ./roof { Section }
import ./runoff { Runoff }
import ./weather { Odds, Percent }

pub data Threat {
  chance: Percent,
  is_open: Bool,
  // The units that would reach the section.
  on_section: Int,
  // The units that the room would take by all its leaks, if the section were open.
  in_room: Int,
  // The units that the ceiling can take and still hold, or none if it's already ruined.
  spare: Int?,
}

// There's none if the section is finished, or if no rain can fall.
pub fn threat_to(job: Job, at: Size, odds: Odds) -> Threat? {
  section = job.roof.sections[at]
  if section.surface is :shingled or odds.chance == 0 { return none }

  flow = runoff.pour(job.roof, odds.rain)
  ceiling = job.ceilings[section.place.column]
  Threat {
    chance: odds.chance,
    is_open: section.surface is :open,
    on_section: flow.reached[at],
    in_room: room_intake(job.roof.sections, flow, at),
    spare: if ceiling.is_ruined() { none } else { ceiling_limit - 1 - ceiling.water },
  }
}

fn room_intake(sections: [Section], flow: Runoff, at: Size) -> Int {
  room = sections[at].place.column
  var leaks = 0
  for other, section in sections {
    if section.place.column == room { leaks += flow.leaked[other] }
  }

  // Water that already leaks into this room, here or farther down, mustn't count twice.
  var last = at
  while sections[last].surface is not :open { last = sections[last].place.downhill else break }
  is_counted = sections[last].surface is :open and sections[last].place.column == room
  if is_counted { leaks } else { leaks + flow.reached[at] }
}
