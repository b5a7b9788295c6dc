// Generated profiles whose numbers make no sense.
import ./profile { Profile }
import ./recording { with_each }

// Any numbers at all, on few enough functions that they meet.
pub data Scribble {
  frame: recording.Frame,
  calls: u8,
  primitive_calls: u8,
  own: u8,
  cumulative: u8,
  callers: List<(u8, u8, (u8, u8)?)>,
}

pub fn scribbled(scribbles: [Scribble], scale: Int) -> Profile {
  Profile.of(scribbles.map(scribble => profile.Function {
    site: recording.frame_site(scribble.frame),
    calls: scribble.calls * scale,
    primitive_calls: scribble.primitive_calls,
    times: profile.Times { own: scribble.own * scale, cumulative: scribble.cumulative * scale },
    callers: scribble.callers.map(((position, calls, times)) => profile.Caller {
      position: position % scribbles.size,
      calls: calls * scale,
      times: times.map(((own, cumulative)) => profile.Times {
        own: own * scale,
        cumulative: cumulative * scale,
      }),
    }),
  }))
}

// Only parse stays in job.py.
pub fn partly_mine(scribbles: [Scribble], scale: Int) -> Profile {
  with_each(scribbled(scribbles, scale), function => {
    if function.site.name != "parse" { function.site.file = "lib.py" }
  })
}
