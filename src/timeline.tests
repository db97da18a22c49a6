import ./shop { catalog, session }
import ./tolerances { SearchLimits }

fn steps_of(words: Str) -> Text {
  steps = of(session(words), Policy { accepts: [] }, catalog).steps
  steps
    .map(step => match step.what {
      :scan => "scan"
      :unknown_scan => "unknown"
      :rise(rise) => "+{rise.grams}"
      :my_bags(rise) => "bags+{rise.grams}"
      :drop(drop) => "-{drop.grams}"
      :pay | :early_pay => "pay"
      :void(_) => "void"
      :skip(_) => "skip"
    })
    .join(" ")
}

test "settled readings become rises and drops, and unsettled ones don't" {
  expect steps_of("milk ~3000 ~-40 1040 1040 ~0 40 caviar") == "scan +1040 -1000 unknown"
}

test "noise is no change, until it adds up" {
  expect steps_of("5 -5 0") == ""
  expect steps_of("3 6 9 12") == "+6 +6"
  expect steps_of("-6") == "-6"
}

test "paying waits for the scale to settle, and a scan calls it off" {
  expect steps_of("milk pay") == "scan pay"
  expect steps_of("milk ~900 pay") == "scan"
  expect steps_of("milk ~900 pay 1040 1040") == "scan +1040 pay"
  expect steps_of("milk 1040 ~900 pay 0") == "scan +1040 pay -1040"
  expect steps_of("milk ~900 pay bread 1040") == "scan scan +1040"
}

test "only the latest scans are recent" {
  policy = Policy { accepts: [], limits: SearchLimits { recent_scans: 2 } }
  timeline = of(session("milk bread beans"), policy, catalog)
  expect timeline.steps[2].recent.map(item => item.code) == ["bread", "milk"]
  expect timeline.recent.map(item => item.event) == [2, 1]
}
