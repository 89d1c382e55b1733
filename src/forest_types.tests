import ./made_up_plots { flat_canopy, plot_result }

fn stand(forest_type: Text?) -> Stand { Stand { name: "S", hectares: 1.0, forest_type } }

fn three_plots(forest_type: Text?) -> List<PlotResult> {
  [10, 20, 30].map(metres => plot_result(flat_canopy(metres), 10.0 * F64(metres), forest_type))
}

test "types are ordered and spelled as they first appear in the stands, and then in the plots" {
  types = ForestTypes(
    [
      plot_result(none, forest_type: "Yew"),
      plot_result(none, forest_type: "YEW"),
      plot_result(none, forest_type: "Épicéa"),
    ] + three_plots("FIR"),
    [stand("Oak"), stand("fir"), stand("oak"), stand("épicéa")],
  )
  expect types.by_key.map((_, each_type) => "{types.spelling(each_type.name)} {each_type.stands}")
    == ["Oak [0, 2]", "fir [1]", "épicéa [3]", "Yew []", "Épicéa []"]
  expect types.spelling("OAK") == "Oak"
}

test "a type borrows until three of its plots have canopy and enough points" {
  (third, borrows) = each(
    (plot_result(none, forest_type: "oak"), true),
    (plot_result(flat_canopy(0, cover: 0), forest_type: "oak"), true),
    (plot_result(flat_canopy(30), forest_type: "ash"), true),
    (plot_result(flat_canopy(30), forest_type: "OAK"), false),
    (plot_result(flat_canopy(30, cover: 500), forest_type: "oak"), false),
  )
  types = ForestTypes(three_plots("fir") + three_plots("oak")[..2] + [third], [stand("oak")])
  expect types.model_for("oak").per_hectare(flat_canopy(15)).is_marked == borrows
}

test "ground in no stand borrows just when the types are named" {
  name: Text? = each(none, "fir")
  types = ForestTypes(three_plots(name), [stand(name)])
  expect types.are_named == (name == "fir")
  expect types.model_outside_stands().per_hectare(flat_canopy(20)).text()
    == if name is none { "200 " } else { "200*" }
}

test "a type has the model of just its plots, or else the marked fit of all" (
  drawn: List<(u8, Canopy?, u16)>,
  cell: Canopy,
) {
  names = ["fir", "Fir", "oak", "OAK", "ash"]
  plots = drawn.map(((n, canopy, volume)) => plot_result(canopy, F64(volume), names[n % 5]))
    + three_plots("fir")
  types = ForestTypes(plots, [stand("ash"), stand("elm")])
  all = Model(plots.filter_map(result => result.sample()))
  for name in names[..] + ["elm"] {
    own = plots.filter(result => result.plot.forest_type?.equals_no_case_ascii(name) == true)
    alone = Model(own.filter_map(result => result.sample())) catch _ {
      estimate = types.model_for(name).per_hectare(cell)
      expect estimate.is_marked and estimate.amount == all.per_hectare(cell).amount
      continue
    }

    expect types.model_for(name) == alone
  }
}
