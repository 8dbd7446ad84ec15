// Wording that the commands share.
import /src/repertoire { Meters }

// Why a command wasn't carried out. The logbook is left as it was.
pub data Refusal { message: Text }

pub fn meters(height: Meters) -> Text { "{height.text().without_trailing_zeros()} m" }

expect [meters(0), meters(2.5), meters(10)] == ["0 m", "2.5 m", "10 m"]
