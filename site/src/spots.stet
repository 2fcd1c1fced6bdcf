// The places in the house and the yard where tracks meet, and where the dog may turn.

pub table Spot | label: Str {
  doormat      | "doormat"
  basket       | "basket"
  cake         | "cake"
  bath         | "bath"
  flour        | "flour"
  mud          | "mud"
  paint        | "paint"
  bowl         | "food bowl"
  slippers     | "slippers"
  cat          | "cat"
  teddy        | "teddy"
  laundry      | "laundry"
  bone         | "bone"
  ball         | "ball"
  gnome        | "gnome"
  tulips       | "tulips"
}

// Every afternoon begins on the doormat, as the door closes, and ends with a nap in the basket.
pub const start = Spot.doormat
pub const finish = Spot.basket
