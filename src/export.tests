import server/scenarios
import ./command { henon_report, with_tool }
import ./fixtures

test "every field is exported, and times are in samples even if the curve is thinned" {
  expected = """
    \{"verdict":"too_few_imitations","samples":900,
    "delay":\{"samples":7,"basis":"first_minimum","curve":[\{"delay":1,"nats":1.75}]},
    "window":33,
    "dimension":\{"coordinates":2,"basis":"few_false_neighbors",
    "curve":[\{"dimension":1,"false_share":0.625},\{"dimension":2,"false_share":0.004}]},
    "exponent":\{"per_sample":0.05,"per_time_unit":0.2,"from":10,"to":50},
    "min_stretch":28,
    "divergence":[\{"elapsed":0,"level":-6.5},\{"elapsed":10,"level":-5},
    \{"elapsed":20,"level":-4.5},\{"elapsed":30,"level":-4},
    \{"elapsed":40,"level":-3.5},\{"elapsed":50,"level":-3}],
    "unrelated_level":0.3,
    "prediction":\{"rank":2,"p_value":0.4,"error":0.25,"imitation_errors":[0.9,0.125,0.8,0.7],
    "horizon":6,"seed":42,"segment":\{"start":12,"length":840}}}
    """
  expect text(Findings { analysis: fixtures.thinned_analysis() }, 0.25)
    == expected.replace("\n", "") + "\n"
}

test "there's no exponent per unit of time without an interval" {
  expect text(Findings { analysis: fixtures.thinned_analysis() }, none)
    .contains(`"exponent":{"per_sample":0.05,"from":10,"to":50}`)
}

test "an exponent says if its stretch was given" {
  var found = fixtures.thinned_analysis()
  found.separation.is_stretch_given = true
  expect text(Findings { analysis: found }, none)
    .contains(`"exponent":{"per_sample":0.05,"from":10,"to":50,"given":true}`)
}

test "a reason is exported by its name alone" {
  (reason, name) = each(
    (Reason.curve_too_short, "curve_too_short"),
    (Reason.curve_too_thin, "curve_too_thin"),
    (Reason.scattered_at_once, "scattered_at_once"),
    (Reason.no_separation, "no_separation"),
    (Reason.no_straight_stretch, "no_straight_stretch"),
    (Reason.neighbors_return(180), "neighbors_return"),
    (Reason.given_stretch(:too_early), "given_too_early"),
    (Reason.given_stretch(:too_few_points), "given_too_few_points"),
    (Reason.given_stretch(:too_short), "given_too_short"),
    (Reason.given_stretch(:ends_too_soon), "given_ends_too_soon"),
    (Reason.given_stretch(:rises_too_little), "given_rises_too_little"),
    (Reason.given_stretch(:too_near_unrelated), "given_too_near_unrelated"),
    (Reason.given_stretch(:not_straight), "given_not_straight"),
  )

  found = fixtures.thinned_analysis(:withheld(reason))
  expect text(Findings { analysis: found }, none).contains("\"no_exponent_because\":\"{name}\",")
}

test "JSON has the exponent and every imitation's error" with scenarios {
  with_tool(() => {
    found = json.parse(henon_report("--json --interval 0.5", imitations: 3))
    expect found.at("verdict").text() == "too_few_imitations"
    expect found.at("exponent").at("per_time_unit").float().is_near(2.0 * 0.419, 0.08)
    expect found.at("divergence").item(7).at("elapsed").int() == 7
    expect found.at("prediction").at("imitation_errors").decode<List<F64>>().size == 3
  })
}

test "JSON has a reason in place of an exponent that's withheld" with scenarios {
  with_tool(() => {
    output = henon_report("--json --min-stretch 20")
    expect output.contains(`"no_exponent_because":"no_straight_stretch"`)
    expect not output.contains(`"exponent"`)
  })
}
