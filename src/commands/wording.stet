// Wording that the commands share.
import /src/conditions { Obstacle }
import /src/history { Outcome }
import /src/repertoire { Meters }

// Why a command wasn't carried out. The logbook is left as it was.
pub data Refusal { message: Text }

pub fn meters(height: Meters) -> Text { "{height.text().without_trailing_zeros()} m" }

pub fn seas(entered: Meters?) -> Text {
  if entered is some(height) { meters(height) } else { "unknown" }
}

pub fn recorded_as(outcome: Outcome) -> Text {
  match outcome {
    :played(_) => "played"
    :canceled => "canceled"
  }
}

pub fn explain(obstacle: Obstacle) -> Text {
  match obstacle {
    :missing(performer) => "{performer} isn't available"
    :too_rough(sea, limit) => "seas of {meters(sea)} are over its limit of {meters(limit)}"
    :unknown_sea => "the seas haven't been entered"
    :retired => "it's out of the repertoire"
  }
}

expect [meters(0), meters(2.5), meters(10)] == ["0 m", "2.5 m", "10 m"]
