// How Mr. Pruitt, who lives under the pool, is taking it.
import ./rules/game { Outcome }
import ./rules/jobs { Job }

pub type Mood = suspicious | damp | soaked | furious | afloat | grateful | abandoned

// `percent` is the water that's been lost, as a share of the target.
pub table mood(outcome: Outcome, percent: Int) -> Mood {
  :sealed   | _         => :grateful
  :given_up | _         => :abandoned
  _         | 0         => :suspicious
  _         | 1..=50    => :damp
  _         | 51..=100  => :soaked
  _         | 101..=150 => :furious
  _         | _         => :afloat
}

pub table remark(feeling: Mood, job: Job) -> Str {
  :suspicious | :thumbtack => "You up there! My ceiling drips!"
  :suspicious | :skewers   => "First your barbecue, and now my ceiling."
  :suspicious | :darts     => "Who plays darts beside a paddling pool?"
  :suspicious | :cat       => "My cat was home all night. Ask her."
  :suspicious | :cactus    => "I heard that cactus fall over, you know."
  :damp       | _          => "I didn’t order an indoor fountain."
  :soaked     | _          => "These were my good slippers."
  :furious    | _          => "That does it. I’m writing to the landlord."
  :afloat     | _          => "Never mind the landlord. Call the coast guard."
  :grateful   | _          => "Dry at last! Do come down for tea."
  :abandoned  | _          => "I suppose I shall take up snorkeling."
}
