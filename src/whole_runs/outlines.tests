// The stands' outlines: those that are too long, and those that touch or overlap.
import server/scenarios { CommandResult }
import ./helpers { csv_header, map_estimates, refusal, row_in, survey, with_tool }
import ./woods { Wood, mixed_wood, open_ended_wood, plots_along, rows_of, stand }

test "a stand whose parts together span over 100 km is refused" with scenarios {
  near = "((0 20, 20 20, 20 40, 0 40, 0 20))"
  far = "((0 100000, 20 100000, 20 100020.001, 0 100020.001, 0 100000))"
  stands = open_ended_wood.stands + "Outlier,\"MULTIPOLYGON ({near}, {far})\"\n"
  with_tool(() => {
    for options in ["--csv", "--cell-size 1 missing", "--cell-size 1000"] {
      expect survey(Wood { ..open_ended_wood, stands }, options)
        == refusal("stands.csv: line 3: stand Outlier spans over 100 km")
    }
  })
}

test "stands may touch where one has a corner on the other's straight edge" with scenarios {
  stands = "stand,wkt\n"
    + "South,\"POLYGON ((0 0, 60 0, 40 6.666666667, 0 20, 0 0))\"\n"
    + "North,\"POLYGON ((0 20, 60 0, 60 40, 0 40, 0 20))\"\n"
  points = rows_of([[10, 20, 30], [12, 14, 28]])
  with_tool(() => {
    expect survey(Wood { points, plots: plots_along(20), stands }, "--csv")
      == CommandResult { stdout: csv_header + "South,0.06,225.0,13.5,\nNorth,0.18,315.0,56.7,\n" }
  })
}

const east_stand = "oak," + stand("East", 30, 60)

fn west_stand(east: Str) -> Text { "fir," + stand("West", 0, 30).replace("30", east) }

test "a shared centre that's over 2 cm inside one stand is an overlap" with scenarios {
  stands = "kind,stand,wkt\n" + west_stand("30.021") + east_stand
  with_tool(() => {
    expect survey(Wood { ..open_ended_wood, stands }, "--csv")
      == refusal("stands.csv: stands West and East overlap at 30, 10")
  })
}

test "a shared centre that's within 2 cm goes to the stand listed first, in every output"
    with scenarios {
  (rows, in_map, west, east) = each(
    (west_stand("30.02") + east_stand, "West,300.0,no,fir", "225", "270"),
    (east_stand + west_stand("30.02"), "East,180.0,no,oak", "150", "225"),
  )
  stands = "kind,stand,wkt\n{rows}"
  with_tool(() => {
    full_report = survey(Wood { ..mixed_wood, stands }, "--types kind").stdout
    expect map_estimates()[2] == in_map and map_estimates().size == 9
    as_csv = survey(Wood { ..mixed_wood, stands }, "--types kind --csv").stdout
    for (name, forest_type, m3_per_ha) in [("West", "fir", west), ("East", "oak", east)] {
      expect row_in(full_report, "BY STAND", name)[2].trim_suffix("*") == m3_per_ha
      expect as_csv.contains("\n{name},{forest_type},0.06,{m3_per_ha}.0,")
    }
  })
}
