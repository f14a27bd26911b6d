// What's worth telling about each year that has passed.
import fields
import ./climate { Band }
import ./farming { flood_point }
import ./game { Game }
import ./worlds { Latitude }

pub data News { text: Text, is_good: Bool }

// `year` counts from 1.
pub fn news_of(played: Game, year: Int) -> List<News> {
  require 1 <= year <= played.past.size

  record = played.past[year - 1]
  after = if year < played.past.size { played.past[year].bands } else { played.estate.bands }
  var news = Latitude.all.filter_map(at => band_news(at, record.bands[Int(at)], after[Int(at)]))
  if record.farms_lost > 0 {
    news.push(bad("Floods washed away {record.farms_lost.with_noun("farm", "farms")}."))
  }

  if record.unfed > 0 {
    news.push(bad("With no food for them, {record.unfed} went back to sleep."))
  }

  if record.harvest > 0 and played.past[..year - 1].all(earlier => earlier.harvest == 0) {
    news.push(good("The first harvest in a thousand years is in."))
  }

  news
}

fn band_news(at: Latitude, before: Band, after: Band) -> News? {
  (was, now) = (before.temperature, after.temperature)
  if was < flood_point <= now { return bad("The {at.label} flooded.") }
  if now < climate.thaw_point <= was { return bad("The {at.label} froze again.") }
  if was < climate.thaw_point <= now { return good("The {at.label} thawed.") }
  if now < flood_point <= was { good("The {at.label} drained.") } else { none }
}

fn good(text: Str) -> News { News { text, is_good: true } }

fn bad(text: Str) -> News { News { text, is_good: false } }

pub fn told(news: [News]) -> Text { news.map(item => item.text).join(" ") }

pub data Entry { year: Int, workers: Int, wages: Int, harvest: Int, food_left: Int, news: Text }
pub Entry is fields.Fields

pub fn entries(played: Game) -> List<Entry> {
  List.filled_by(played.past.size, index => {
    record = played.past[index]
    Entry {
      year: index + 1,
      workers: record.workers,
      wages: record.wages,
      harvest: record.harvest,
      food_left: record.food_left,
      news: told(news_of(played, index + 1)),
    }
  })
}
