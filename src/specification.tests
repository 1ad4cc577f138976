fn refusal(text: Str) -> Text {
  _ = read(text) catch e { return "{e.line else 0}: {e.message}" }
  "accepted"
}

fn row_refusal(row: Str) -> Text { refusal("test,limit,rounding,places,required\n{row}\n") }

test "a specification has a criterion for each test" {
  starch = read("""
    \u{feff}Limit;Test;Rounding;Places;Required;Note
    NMT 15.0 %;Loss on drying;Half Even;;;Ph. Eur. 2.2.32
    4 to 7.0;pH;none;1;no

    absent in 10 g;Salmonella
    complies;Identification;;;yes
    text: White powder;Appearance
    """)
  [drying, ph, salmonella, identity, appearance] = starch.requirements else panic("there are five")
  expect drying.criterion is :numeric(rule)
    and rule.limit.rounding == :half_even
    and rule.places == 1
  expect ph.criterion is :numeric(rule) and rule.limit.rounding is none
  expect salmonella.criterion is :absent(some(_))
  expect identity.criterion == :complies
  expect appearance.criterion == :wording("White powder")
  expect starch.requirements.map(requirement => requirement.is_required)
    == [true, false, true, true, true]
  expect starch.position_of("PH") == 1
  expect starch.position_of("Lead") is none
}

test "rounding is never assumed" {
  expect row_refusal(each("Lead,NMT 5 ppm", "Lead,NMT 5 ppm,nearest"))
    .starts_with("2: the rounding must be")
}

test "a row that's unclear is refused, with its line" {
  expect row_refusal("Lead,low,none") == `2: can't read the limit "low"`
  expect row_refusal("Lead,5 ppm,none").starts_with("2: the limit must be a bound or a range")
  expect row_refusal("Lead,5 ppm max,none").starts_with("2: the limit must be a bound or a range")
  expect row_refusal("pH,7.0 to 4.0,none") == "2: no value could meet the limit"
  expect row_refusal("Lead,NMT 5 ppm,up,-1") == "2: the places must be a whole number from 0 to 999"
  expect row_refusal("Lead,absent,half up") == "2: only a numeric limit can have rounding or places"
  expect row_refusal("Lead,absent,,,maybe") == "2: required must be yes or no"
  expect row_refusal("Lead,absent,,,yes,1") == "2: there are more cells than columns"
  expect row_refusal("{each("", "\u{200b}")},absent") == "2: the test has no name"
  expect row_refusal("Lead,absent\nLEAD,complies") == `3: "LEAD" is listed twice`
  expect row_refusal(`Lead,"absent`) == "2: a quote isn't closed"
}

test "words such as <LOQ aren't a limit" {
  limit = "{each("<LOQ", "below LOD", "BDL")}{each("", " (LOD 1 ppm)", " (1 ppm)")}"
  expect row_refusal("Lead,{limit},{each("", "half up")}") == "2: can't read the limit \"{limit}\""
}

test "a test needs a figure only if its row says yes" {
  text = "test,limit,figure\nA,absent,yes\nB,absent,YES\nC,absent,No\nD,absent,\n"
  expect read(text).requirements.map(it => it.needs_figure) == [true, true, false, false]
  expect not read("test,limit\nA,absent").requirements[0].needs_figure
  expect refusal("{text}E,absent,{each("y", "-", "true")}") == "6: figure must be yes or no"
}

test "the columns have to be the known ones" {
  expect refusal("test,rounding\n") == `1: there's no column called "limit"`
  expect refusal("test,limit,place\n") == `1: unknown column "place"`
  expect refusal("test,limit,Limit\n") == `1: two columns are called "limit"`
}

test "a specification that asks for nothing is refused" {
  expect refusal("") == "0: the file is empty"
  expect row_refusal(each("", "Lead,absent,,,no")) == "0: the specification has no required test"
}

fn with_aliases(rows: Str) -> Specification {
  var standard = read("test,limit\nLead,absent\nIron,absent")
  standard.add_aliases("alias,test\n{rows}")
  standard
}

test "an alias stands for its test" {
  standard = with_aliases("Pb,lead\nFe,Iron\nPB,Lead\nIron,Iron")
  expect standard.position_of(each("pb", "Lead")) == 0
  expect standard.position_of(each("Fe", "Iron")) == 1
}

test "an alias for another material's test, or for an alias, is skipped" {
  standard = with_aliases("Zn,Zinc\nIron,Total iron\nPb,Lead\nPlomb,Pb")
  expect standard.position_of(each("Zn", "Plomb")) is none
  expect standard.position_of("Iron") == 1
}

test "a name can't stand for two tests" {
  expect with_aliases("Metal,Lead\nmetal,Iron") fails Invalid {
    line: some(3),
    message: `"metal" already stands for "Lead"`,
  }

  expect with_aliases("Iron,Lead") fails Invalid {
    line: some(2),
    message: `"Iron" already stands for "Iron"`,
  }
}

test "a blank alias is refused" {
  expect with_aliases(each(",Lead", "\u{200b},Lead", "Pb")) fails Invalid {
    message: "a row needs both an alias and a test",
    ..,
  }
}
