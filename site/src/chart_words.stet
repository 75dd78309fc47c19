// What a vent's lane of the timeline has to say. It's all measured here, so that finding places for
// it is plain geometry.
import ./chart { Chart }
import ./lanes { Strip }
import ./lettering { Phrase }
import ./pen { chalk, delay_color, yellow_chalk }
import ./readings { Burst, times }
import ./words

const figure_size = 11.0
const label_size = 10.0

// On a phone, timeline.css sets a lane's name in a little less than this size, and its tick and
// padding take a little less than this room.
const name_size = 12.0
const tick_room = 20.0

// One of the model's eruptions has its size, and a pink label if it has moved. Where there are
// several ways to say a thing, the best is first.
pub data Eruption { burst: Burst, size: Phrase, labels: List<Phrase> }

// One of Old Tardy's eruptions that the cutaway still expects has its time.
pub data Forecast { minute: Int, times: List<Phrase> }

pub data Wording { name_width: F64, eruptions: List<Eruption>, forecasts: List<Forecast> }

// `measure` gives the width of some text in a size.
pub fn Wording.new(strip: Strip, chart: Chart, measure: fn(Str, F64) -> F64) -> Wording {
  eruptions = chart.known_bursts(strip.lane).map(burst => {
    text = "{burst.amount}"
    size = Phrase { text, size: figure_size, color: chalk, width: measure(text, figure_size) }
    labels = delay_texts(chart, burst).map(it => {
      Phrase { text: it, size: label_size, color: delay_color, width: measure(it, label_size) }
    })

    Eruption { burst, size, labels }
  })

  forecasts = forecast_minutes(strip, chart).map(minute => {
    phrases = time_texts(strip, minute).map(it => {
      Phrase { text: it, size: figure_size, color: yellow_chalk, width: measure(it, figure_size) }
    })

    Forecast { minute, times: phrases }
  })

  Wording { name_width: measure(strip.lane.label, name_size) + tick_room, eruptions, forecasts }
}

fn delay_texts(chart: Chart, burst: Burst) -> List<Text> {
  delay = burst.delay else return []
  if delay == 0 or not chart.has_delays { return [] }
  [words.delay(delay), words.short_delay(delay)]
}

fn forecast_minutes(strip: Strip, chart: Chart) -> List<Int> {
  if strip.lane != :old_tardy { return [] }
  times(chart.drawn, :old_tardy).filter(minute => minute > chart.known_until)
}

fn time_texts(strip: Strip, minute: Int) -> List<Text> {
  short = ":{(minute % 60).zero_pad(2)}"
  if strip.is_roomy() { [words.clock(minute), short] } else { [short] }
}
