// What the page calls things, and the colors that go with the names.
import ./arrow { Arrow }
import ./chain { Chain, wind }
import ./clues { Clue, Conditions, Leg, Route }
import ./compass { point_of }
import ./crossing { Crossing, Passage }

// `excuse` is why the clue is missing, when it is.
pub data Caption { name: Text, color: Literal, meaning: Text, excuse: Text }

pub fn caption_of(clue: Clue) -> Caption {
  match clue {
    :smoke => Caption {
      name: "Smoke",
      color: "#dcd6ea",
      meaning: "The true wind itself",
      excuse: "The fire has gone out",
    }
    :flag => Caption {
      name: "Flag",
      color: "#ff7a66",
      meaning: "The wind as the moving tub feels it",
      excuse: "A gull has made off with it",
    }
    :ripples => Caption {
      name: "Ripples",
      color: "#8fd8ff",
      meaning: "The wind as the moving water feels it",
      excuse: "Smoothed flat by bath oil",
    }
    :track => Caption {
      name: "Track",
      color: "#ffb866",
      meaning: "The tub’s course over the seabed",
      excuse: "The plug can’t reach the bottom",
    }
    :foam => Caption {
      name: "Foam",
      color: "#9df5c4",
      meaning: "The current, streaming past a buoy",
      excuse: "Not a fleck to be seen",
    }
    :spray => Caption {
      name: "Spray",
      color: "#ffb3e1",
      meaning: "The water, slipping past the tub",
      excuse: "The bubble bath has run out",
    }
  }
}

pub const wind_color: Literal = "#ffffff"
pub const guess_color: Literal = "#ffd23f"

pub fn name_of(leg: Leg) -> Text {
  name = caption_of(leg.clue).name
  if leg.is_reversed { "{name}, reversed" } else { name }
}

pub fn story_of(passage: Passage) -> Str {
  match passage {
    :breakfast => "A kite is towing your bath across the bay. Which way is the wind really blowing? The smoke knows. Your flag is bent by your own speed."
    :chimney => "No smoke now. But your plug drags a track in the sand, and the flag flies from its end. Join the start of the track to the tip of the flag."
    :oil => "You’ve knocked the bath oil overboard, and the sea is like glass. The ripples are gone, but the flag still flies."
    :gull => "So much for the flag. Ripples show the wind over the water, but the water is moving too. Add the foam’s drift to them."
    :deeps => "Out here the plug dangles far above the seabed. Three clues are left, and one of them is no help."
    :clear => "There’s no foam to show the current, so you’ll have to work it out. The track and the spray add up to it."
    :night => "The night has taken every clue that can be spared. Find your course from the foam and the spray, and then look to the flag."
  }
}

pub fn moral_of(route: Route) -> Str {
  match route {
    :track_flag => "A flag feels the wind less the tub’s own motion. Put the track back, and the true wind closes the triangle."
    :foam_ripples => "Ripples feel the wind less the water’s own motion. Put the current back, and the true wind closes the triangle."
    :track_spray_ripples => "The track and the spray give the current, which is the dotted line. That and the ripples make a second triangle, and the true wind closes it."
    :foam_spray_flag => "The foam and the reversed spray give the tub’s course, which is the dotted line. That and the flag make a second triangle, and the true wind closes it."
    :smoke_alone => "The chimney stands still, so its smoke needs no correction."
  }
}

pub fn what_it_makes(chain: Chain) -> Text {
  claim (result == "the wind") == every day: Conditions { chain.total(day) == day.wind }

  leg = chain.makes() else return "no clue"
  if leg == wind { return "the wind" }
  if leg.is_reversed { "the {leg.clue.name}, reversed" } else { "the {leg.clue.name}" }
}

// A velocity in words, such as "7.2 knots toward south-east (131°)". Whole knots and points alone
// are too coarse to add up to the wind.
pub fn speed_and_way(velocity: Arrow) -> Text {
  point = point_of(velocity) else panic("the weather makes every clue long enough to read")
  "{velocity.knots().to_fixed(1)} knots toward {point.title} ({velocity.degrees()}°)"
}

// The picture in words, for someone who can't see it. It tells no more than the clues do.
pub fn describe(crossing: Crossing) -> Text {
  sentences = crossing.clues.list().map(clue => {
    "{caption_of(clue).name}: {speed_and_way(crossing.conditions.reading(clue))}."
  })

  "The bay from above. {sentences.join(" ")}"
}

// Where the chain ends, which someone who can see it would read from the picture.
pub fn describe_chain(chain: Chain, crossing: Crossing) -> Text {
  total = chain.total(crossing.conditions)
  if total.is_zero() { return "The chain ends where it began." }
  "From the chain’s first tail to its last head is {speed_and_way(total)}."
}
