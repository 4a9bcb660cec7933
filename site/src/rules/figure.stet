// A figure is all that it takes to make the sand fall into the same lines again.
import ./plate { Plate }
import ./tuning { Choice }

pub data Figure { plate: Plate, choice: Choice }

// This is No. 11, which curves handsomely on the first plate, and has a twin to blend with.
pub const first_choice = Choice { chosen: 10 }
