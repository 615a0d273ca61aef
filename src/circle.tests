// What the scenes share: a calendar, and a circle of people to play them with.
import time
import ./exchanges { Setup }

// Noon in UTC on that day of March 2027. Each scene starts on the morning of the 1st.
pub fn march(day: Int) -> Moment {
  time.parse("2027-03-{day.zero_pad(2)}T12:00:00Z") else panic("March has no such day")
}

pub fn spring() -> Setup {
  Setup {
    title: "Spring Exchange",
    guidelines: "At least 500 words.",
    topics: ["Ghosts", "Heists", "Romance"],
    opens_at: march(20),
  }
}
