// How timelines and yearly reports show a tally of time.
import json { Json }
import ./hours { Tally, WeightedMinutes }
import ./kinds { PerKind }

pub type Hours = Decimal(2)

// The hours are rounded, and are only for reading.
pub data TallyReply is Json {
  minutes: PerKind<Int>,
  hours: PerKind<Hours>,
  weighted_minutes: WeightedMinutes,
}

pub fn TallyReply.of(tally: Tally) -> TallyReply {
  PerKind { client, internal, on_call, leave } = tally.minutes
  in_hours = PerKind {
    client: to_hours(client),
    internal: to_hours(internal),
    on_call: to_hours(on_call),
    leave: to_hours(leave),
  }

  TallyReply { minutes: tally.minutes, hours: in_hours, weighted_minutes: tally.weighted }
}

fn to_hours(minutes: Int) -> Hours { Hours(minutes).div(60, :half_up) }
