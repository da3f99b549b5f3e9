// What has just happened on the table, at a pace that a person can read.
import ./charge/rubbing { Trade }
import ./rules/air { Spark, threshold }

const least_ticks = 70
const most_ticks = 300

pub type Happening = traded(Trade) | sparked(Spark)
pub type News { pub readonly latest: Happening? = none, age: Int = 0 }

pub fn News.new() -> News { News {} }

pub fn News.report(edit self, happening: Happening) {
  if @latest is none or @age >= least_ticks { self = News { latest: happening } }
}

pub fn News.step(edit self) {
  @age += 1
  if @age >= most_ticks { self = News() }
}

pub fn Happening.sentence(self) -> Text {
  match self {
    :traded(trade) => "The {trade.negative.title} takes electrons from the {trade.positive.title}."
    :sparked(spark) => "A difference of {spark.difference} leaps {spark.gap / 10}.{spark.gap % 10} cm of air, which can hold off only {threshold(spark.gap)}."
  }
}

pub fn longest_sentence() -> Text {
  spark = air.spark_across(449, 24) else panic("two full sites can spark that far")
  Happening.sparked(spark).sentence()
}

test "a report stays long enough to be read, and then gives way or fades" {
  spark = air.spark_across(283, 21) else panic("21 units should cross 28 centimeters")
  var news = News()
  news.report(:traded(Trade { positive: :wool_sock, negative: :balloon }))
  news.report(:sparked(spark))
  expect news.latest?.sentence() == "The balloon takes electrons from the wool sock."

  for _ in 0..70 { news.step() }
  news.report(:sparked(spark))
  expect news.latest?.sentence()
    == "A difference of 21 leaps 28.3 cm of air, which can hold off only 17."

  for _ in 0..300 { news.step() }
  expect news.latest is none
}
