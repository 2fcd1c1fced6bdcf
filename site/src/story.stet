// The afternoon in words, as a solved route tells it.
import ./clues { Step }
import ./mystery { Verdict }
import ./spots { Spot }

// The dog was alone from one o'clock until five.
const minutes_alone = 240

pub data Entry { time: Text, spot: Spot, words: Text }

// One entry for each step.
pub fn diary(route: [Step]) -> List<Entry> {
  List.filled_by(route.size, index => {
    spot = route[index].to
    words = deed(spot, mystery.visits(route[..index], spot))
    Entry { time: time_of(index, route), spot, words }
  })
}

fn time_of(index: Int, route: [Step]) -> Text {
  minutes = minutes_alone * (index + 1) / route.size
  "{1 + minutes / 60}:{(minutes % 60).zero_pad(2)}"
}

table deed(spot: Spot, earlier_visits: Int) -> Str {
  :doormat  | _ => "Waited by the door."
  :basket   | _ => "Fell asleep, blameless."
  :cake     | _ => "The cake fell."
  :bath     | _ => "Jumped in the bath."
  :flour    | 0 => "Burst the flour."
  :flour    | _ => "Sneezed in the flour."
  :mud      | 0 => "Rolled in the mud."
  :mud      | _ => "Went back for more mud."
  :paint    | 0 => "Tipped over the paint."
  :paint    | _ => "Added a coat of paint."
  :bowl     | 0 => "Ate dinner early."
  :bowl     | _ => "Checked the bowl. Still empty."
  :slippers | 0 => "Chewed a slipper."
  :slippers | _ => "Chewed the slippers some more."
  :cat      | 0 => "Woke the cat."
  :cat      | _ => "Was told off by the cat."
  :teddy    | 0 => "Wrestled the teddy, and won."
  :teddy    | _ => "Gave the teddy a rematch."
  :laundry  | 0 => "Stole a sock."
  :laundry  | _ => "Stole another sock."
  :bone     | 0 => "Dug up the bone."
  :bone     | _ => "Made sure of the bone."
  :ball     | 0 => "Found the ball. Nobody threw it."
  :ball     | _ => "Stared at the ball."
  :gnome    | 0 => "Barked at the gnome, who fell."
  :gnome    | _ => "Warned the gnome to stay down."
  :tulips   | 0 => "Sat on the tulips."
  :tulips   | _ => "Weeded the tulips."
}

pub table headline(verdict: Verdict) -> Str {
  :cake_first => "The cake fell before the bath"
  :bath_first => "The cake fell after the bath"
}

pub fn summing_up(verdict: Verdict, route: [Step], dog: Str) -> Text {
  (cake, bath) = (time_at(:cake, route), time_at(:bath, route))
  match verdict {
    :cake_first => "{dog} got to the cake at {cake}, and washed off the evidence at {bath}."
    :bath_first => "{dog} bathed at {bath}, so as to look smart for the cake at {cake}."
  }
}

fn time_at(spot: Spot, route: [Step]) -> Text {
  index =
    route.find_where(step => step.to == spot) else panic("a solution visits the cake and the bath")
  time_of(index, route)
}
