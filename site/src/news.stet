// What has just happened on the table, at a pace that a person can read.
import ./charge/rubbing { Trade }
import ./rules/air { Spark, threshold }

const least_ticks = 70
const most_ticks = 300

pub type Happening = traded(Trade) | sparked(Spark)

// The `latest` sentence has been up for `shown` steps, and was last renewed `age` steps ago. A
// spark that came too soon after news of rubbing is `waiting` for that to be read.
pub type News {
  pub readonly latest: Happening? = none,
  shown: Int = 0,
  age: Int = 0,
  waiting: Spark? = none,
}
  claim 0 <= @age <= @shown

pub fn News.new() -> News { News {} }

pub fn News.report(edit self, happening: Happening) {
  // A sentence stays until it can have been read, and more of the same doesn't put a spark off.
  claim if old @latest is not none and old @shown < 70 { @latest == old @latest }
  claim if old @latest == happening { @latest == happening and @shown == old @shown }
  claim if old @latest is some(:traded(_)) and old @shown >= 70 and happening is :sparked(_) {
    @latest == happening
  }

  if @latest is some(:traded(_)) and happening is :sparked(spark) {
    @waiting = spark
    @tell_of_spark()
  } else if @latest is none or @age >= least_ticks {
    self = News { latest: happening, shown: if @latest == happening { @shown } else { 0 } }
  }
}

pub fn News.step(edit self) {
  claim if old @shown + 1 < 70 { @latest == old @latest }

  @shown += 1
  @age += 1
  @tell_of_spark()
  if @age >= most_ticks { self = News() }
}

fn News.tell_of_spark(edit self) {
  if @shown >= least_ticks and @waiting is some(spark) { self = News { latest: :sparked(spark) } }
}

pub fn Happening.sentence(self) -> Text {
  match self {
    :traded(trade) => "The {trade.negative.title} takes electrons from the {trade.positive.title}."
    :sparked(spark) => "A difference of {spark.difference} leaps {spark.gap / 10}.{spark.gap % 10} cm of air, which can hold off only {threshold(spark.gap)}."
  }
}

pub fn longest_sentence() -> Text {
  spark = air.spark_across(449, 24) else panic("two full sites can spark that far")
  Happening.sparked(spark).sentence()
}
