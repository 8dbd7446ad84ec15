// Generated weeks of commands, whose replies have to agree with the slow model.
import server/scenarios
import /src/main { with_lounge }
import ./helpers/model { Act, Model, Step }

fn check_against_model(steps: [Step]) {
  with_lounge(() => {
    var week = Model(has_forecast: true)
    for step in steps { week.apply(step) }
    week.check_week()
  })
}

test "any week agrees with a model that follows each passenger" (steps: List<Step>) with scenarios {
  set_time_limit(120s)
  check_against_model(steps)
}

// A generated list is often too short for one step to meet what several others left.
test "any busy week agrees with the model" (steps: [Step; 40]) with scenarios {
  set_time_limit(120s)
  check_against_model(steps)
}

// Spread over a week, few steps correct an evening, or meet one that's printed.
test "any run of entries for one evening agrees with the model" (steps: [Step; 40]) with scenarios {
  set_time_limit(120s)
  check_against_model(steps.map(step => step.on(2)))
}

test "any entries after printing past the forecast agree with the model" (steps: [Step; 15])
    with scenarios {
  set_time_limit(120s)
  are_for_one_evening = each(false, true)
  with_lounge(() => {
    var week = Model(has_forecast: false)
    week.print_past_forecast()
    for step in steps {
      week.apply(if are_for_one_evening { step.on(2) } else { step })
      week.check_plans()
    }

    week.check_week()
  })
}

// Few generated steps name a show for an evening that's open to it.
test "naming a show after any entries agrees with the model" (entries: [(Step, Act); 10])
    with scenarios {
  set_time_limit(120s)
  has_forecast = each(false, true)
  with_lounge(() => {
    var week = Model(has_forecast)
    for at, (step, act) in entries {
      day = 2 + at % 3
      week.apply(step.on(day))
      week.apply(:print_named(day, act, 2))
    }

    week.check_week()
  })
}
