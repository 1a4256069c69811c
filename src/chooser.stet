// Chooses every frame's leader, by either rule. A leader depends on the frames before it, so this
// is done in order, before the blocks go their ways.
import ./batch { Batch, read_batch }
import ./leader { Follower, Lead }
import ./meeting { Length, Meeting }
import ./sound { Sound }
import ./speech
import ./trim { Trims }

pub type LeadRule = by_energy | by_speech(Trims)

pub fn LeadRule.finds_pauses(self) -> Bool { self is :by_speech(_) }

// Energy can be followed as the batches come, but speech has to be worked out beforehand.
pub type Chooser = following(Follower) | planned(List<Lead>)

// `read` is as for `encoder.encode`, and is asked for at most `batch_frames` at a time.
pub fn Chooser.new<E>(
  rule: LeadRule,
  meeting: Meeting,
  batch_frames: Length,
  read: fn(Int, Int) -> List<List<i16>> fails E,
) -> Chooser {
  match rule {
    :by_energy => :following(Follower())
    :by_speech(trims) => :planned(speech_leads(meeting, trims, batch_frames, read))
  }
}

// Takes the meeting's next batch, and returns a lead for each of its frames.
pub fn Chooser.next(edit self, batch: Batch, meeting: Meeting) -> List<Lead> {
  match edit self {
    :following(follower) => loudest_leads(batch, meeting, edit follower)
    :planned(leads) => copy leads[batch.span.first..batch.span.end]
  }
}

fn loudest_leads(batch: Batch, meeting: Meeting, edit follower: Follower) -> List<Lead> {
  var leads = List<Lead>()
  for energies in batch.measure(meeting, sound.energy_of) {
    leads.push(Lead { leader: u8(follower.next(energies)) })
  }

  leads
}

// A background depends on up to 20 seconds that are still to come, and a crowded table has too many
// samples to keep for so long. So the meeting is read through once just for its leads.
fn speech_leads<E>(
  meeting: Meeting,
  trims: Trims,
  batch_frames: Length,
  read: fn(Int, Int) -> List<List<i16>> fails E,
) -> List<Lead> {
  speech.leads(meeting, trims, span => {
    span.split(batch_frames).flat_map(part => {
      read_batch(part, meeting, read)
        .measure(meeting, samples => Sound.of(samples, meeting.sample_rate))
    })
  })
}
