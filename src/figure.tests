import server/scenarios
import ./criterion { Judgment }
import ./main { csv_report, metals, run_csv }
import ./review { Settings, judged_line }

// A line's figures, if it has just one column for them.
pub fn under_lod(text: Str) -> List<FigureCell> { [FigureCell { kind: :lod, text }] }
pub fn under_loq(text: Str) -> List<FigureCell> { [FigureCell { kind: :loq, text }] }

test kind_called {
  "lod"             => :lod
  "dl"              => :lod
  "detection limit" => :lod
  "loq"             => :loq
  "loq (ppm)"       => none
}

fn iron_judgment(limit: Str, cells: Str) -> Judgment {
  layout = "Test;Result;Unit;LOD;Status\nIron;{cells}"
  judged_line("Iron,{limit},half up", layout, Settings { mark: :comma }).judgment
}

test "a result that the method couldn't have seen passes only if all that it misses would" {
  (value, level) = (each(0, 3, 10, 11), each(3, 10, 11, 50))
  limit = each("NMT 10 ppm", "2 to 10 ppm", "NLT 2 ppm")
  sign = each("", "< ", "NMT ", "2 to ", "> ")
  result = each("{sign}{value};ppm", "{sign}{value}000 ppb;")
  column = if result.ends_with("ppm") {
    each("{level}", "< {level},0", "{level}000 ppb", "0,{level.zero_pad(4)} %")
  } else {
    each("{level}000", "{level} ppm")
  }

  alone = iron_judgment(limit, result)
  is_unseen = sign != "> " and value < level
  misses_failures = limit != "NMT 10 ppm" or level > 10
  expected = if alone.verdict is :passing and is_unseen and misses_failures {
    Judgment { verdict: :unjudgeable, reason: "below its own detection limit" }
  } else {
    alone
  }

  expect iron_judgment(limit, "{result};{column}") == expected
}

test "a detection limit that can't be used changes nothing, and none replaces a supplier's word" {
  column = each("-", "n/a", "low", "0", "50 mg/L", "50 units", "50.0")
  expect iron_judgment("NMT 10 ppm", "0;ppm;{column}") == Judgment { verdict: :passing }
  expect iron_judgment("NMT 10 ppm", "0;ppm;50;OOS").reason == "another cell says that it failed"
}

test "a result below its own detection limit passes only if that limit would" with scenarios {
  input = """
    Test,Result,Unit,LOD
    Lot,A
    Iron,0,ppm,50
    Zinc,< 1,ppm,0.005 %
    Lot,B
    Iron,0,ppm,10
    Zinc,5,ppm,5
    Lot,C
    Iron,20,ppm,50
    Zinc,2 ppm,,11
    """
  expected = """
    stdin,A,HOLD,3,Iron,0 ppm (LOD 50),NMT 10 ppm,cannot judge,below its own detection limit
    stdin,A,HOLD,4,Zinc,"< 1 ppm (LOD 0.005 %)","NMT 10 ppm","cannot judge","below its own detection limit"
    stdin,A,HOLD,,Lead,,NMT 1 ppm,missing,not required
    stdin,B,PASS,6,Iron,0 ppm (LOD 10),NMT 10 ppm,pass,
    stdin,B,PASS,7,Zinc,5 ppm (LOD 5),NMT 10 ppm,pass,
    stdin,B,PASS,,Lead,,NMT 1 ppm,missing,not required
    stdin,C,FAIL,9,Iron,20 ppm (LOD 50),NMT 10 ppm,FAIL,
    stdin,C,FAIL,10,Zinc,2 ppm (LOD 11),NMT 10 ppm,cannot judge,below its own detection limit
    stdin,C,FAIL,,Lead,,NMT 1 ppm,missing,not required
    """
  expect run_csv(metals, input) == csv_report(1, expected)
}
