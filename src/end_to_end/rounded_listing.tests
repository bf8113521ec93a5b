// What --round changes in --list tonnes.
import csv
import server/scenarios
import ../rounding { Step }
import ./command { Files, files_with_areas, run_on, tonnes_listing, top_bench_cells }
import ./quarries { Column, files_of_columns, lime_and_lost, mixed_benches, small_benches, top }

test "--round rounds the old and new tonnes in --list tonnes" with scenarios {
  listing = tonnes_listing([
    "Top,cement,6000,6000,50.00,2.00,5.00",
    "Top,lime,2000,13000,54.00,1.00,1.00",
    "Top,waste,11000,0,,,",
    "Low,cement,11000,11000,50.00,2.00,5.00",
    "Low,waste,6000,6000,30.00,2.00,35.00",
    "Low,ungraded,2000,2000,,,",
  ])
  expect run_on(mixed_benches, "--density 2.65 --round 1000 --list tonnes") == listing
}

test "a row that reads 0 both ways is still listed, with its oxides" with scenarios {
  listing = tonnes_listing([
    "Top,lime,3000,3000,54.00,1.00,1.00",
    "Mid,cement,2000,2000,50.00,2.00,5.00",
    "Low,lime,0,0,54.00,1.00,1.00",
  ])
  expect run_on(small_benches, "--density 2.5 --round 1000 --list tonnes") == listing
}

test "a bench of little more than one step can round wholly into one row" with scenarios {
  // There are 950 t of lime and 540 t of waste.
  listing = tonnes_listing(["Top,lime,1000,1000,54.00,1.00,1.00", "Top,waste,0,0,5.00,2.00,60.00"])
  holes = "A,100,90,10,38\nB,100,90,10,21.6\n"
  files = files_with_areas("Top,100,90\n", holes, "A,0,10,54,1,1\nB,0,10,5,2,60\n")
  expect run_on(files, "--density 2.5 --round 1000 --list tonnes") == listing
}

test "the rounded old tonnes and new tonnes each add up to the bench's" with scenarios {
  // Lost core is waste by the old average, so each column has 1,450 t and 1,400 t.
  listing = tonnes_listing([
    "Top,lime,2000,2000,54.00,1.00,1.00",
    "Top,waste,1000,0,,,",
    "Top,ungraded,0,1000,,,",
  ])
  files = lime_and_lost(58, 56)
  expect run_on(files, "--density 2.5 --round 1000 --list tonnes") == listing
}

test "the listing follows the report, even where its own nearest figures wouldn't" with scenarios {
  // There are 400 t of lime, 400 t of cement and 600 t ungraded.
  listing = tonnes_listing([
    "Top,cement,0,0,50.00,2.00,5.00",
    "Top,lime,1000,1000,54.00,1.00,1.00",
    "Top,ungraded,0,0,,,",
  ])
  holes = "A,120,90,10,20\nB,120,90,10,20\nC,120,90,10,30\n"
  files = files_with_areas(top, holes, "A,0,10,54,1,1\nB,0,10,50,2,5\n")
  expect run_on(files, "--density 2 --round 1000 --list tonnes") == listing
  expect run_on(files, "--density 2 --round 1000").stdout
    .ends_with("\nTop     1,000     1,000      0         0  ungraded                      57%\n")
}

// There are 10,600 t each of lime, cement and aggregate, and 10,575 t each of waste and ungraded.
const five_grades = files_with_areas(
  "Top,100,90\n",
  "A,100,90,10,424\nB,100,90,10,424\nC,100,90,10,424\nD,100,90,10,423\nE,100,90,10,423\n",
  "A,0,10,54,1,1\nB,0,10,50,2,5\nC,0,10,44,2,10\nD,0,10,5,2,60\n",
)

// Returns the rows of --list tonnes below its headings.
fn listed_tonnes(files: Files, options: Str) -> List<List<Text>> {
  csv.rows(run_on(files, "--density 2.5 --list tonnes {options}").stdout, ',')[1..]
}

fn tonnes_in(cell: Str) -> Int { cell.to_int() else panic("the cell holds tonnes") }

test "the listing's saleable grades share out the report's saleable stone" with scenarios {
  expect top_bench_cells(five_grades, "--round 1000")[1..5] == ["53000", "32000", "10000", "11000"]
  expect listed_tonnes(five_grades, "--round 1000").map(row => "{row[1]} {row[3]}")
    == ["aggregate 10000", "cement 11000", "lime 11000", "waste 10000", "ungraded 11000"]
}

test "the report and --list tonnes agree on saleable, waste and ungraded, rounded or not" (
  columns: List<Column>,
  step: Step,
) with scenarios {
  files = files_of_columns(columns)
  for options in ["", "--round 100", "--round 1000", "--round {step}"] {
    rows = listed_tonnes(files, options)
    listed = [["lime", "cement", "aggregate"][..], ["waste"], ["ungraded"]].map(grades => {
      rows.filter(row => grades.has(row[1])).sum(row => tonnes_in(row[3]))
    })

    expect listed == top_bench_cells(files, options)[2..5].map(cell => tonnes_in(cell))
  }
}

test "a grade whose tonnes didn't change reads the same both ways" with scenarios {
  listing = tonnes_listing([
    "Top,cement,10000,16000,50.00,2.00,5.00",
    "Top,lime,10000,10000,54.00,1.00,1.00",
    "Top,waste,16000,10000,5.00,2.00,60.00",
  ])
  holes = "A,100,90,10,416\nB,100,90,10,404\nC,100,90,10,412\nD,100,90,10,208\n"
  samples = "A,0,10,54,1,1\nB,0,10,5,2,60\nC,0,10,50,2,5\nD,0,8,50,2,5\nD,8,10,,,\n"
  files = files_with_areas("Top,100,90\n", holes, samples)
  expect run_on(files, "--density 2.5 --round 1000 --list tonnes") == listing
}

test "a bench where nothing moved has the same old tonnes as new" with scenarios {
  listing = tonnes_listing([
    "Top,aggregate,10000,10000,44.00,2.00,10.00",
    "Top,cement,11000,11000,50.00,2.00,5.00",
    "Top,lime,11000,11000,54.00,1.00,1.00",
    "Top,waste,10000,10000,5.00,2.00,60.00",
    "Top,ungraded,11000,11000,,,",
  ])
  expect run_on(five_grades, "--density 2.5 --round 1000 --list tonnes") == listing
}

test "of two rows that lost the same, the later goes up both ways" with scenarios {
  listing = tonnes_listing([
    "Top,cement,1000,1000,50.00,2.00,5.00",
    "Top,lime,2000,2000,54.00,1.00,1.00",
    "Top,waste,1000,1000,5.00,2.00,60.00",
  ])
  holes = "A,100,90,10,56\nB,100,90,10,56\nC,100,90,10,57.6\n"
  files = files_with_areas("Top,100,90\n", holes, "A,0,10,54,1,1\nB,0,10,50,2,5\nC,0,10,5,2,60\n")
  expect run_on(files, "--density 2.5 --round 1000 --list tonnes") == listing
}

test "the old tonnes share out the whole bench if they can't share out the rest" with scenarios {
  // Cement is 500 t both ways. If it read 0, the old 2,000 t of ungraded would have to read 3,000.
  listing = tonnes_listing([
    "Top,cement,1000,0,50.00,2.00,5.00",
    "Top,lime,0,2000,54.00,1.00,1.00",
    "Top,ungraded,2000,1000,,,",
  ])
  holes = "A,100,90,30,64\nB,100,90,10,20\nC,100,90,10,16\n"
  files = files_with_areas("Top,100,90\n", holes, "A,0,30,54,1,1\nB,0,10,50,2,5\n")
  expect run_on(files, "--density 2.5 --round 1000 --list tonnes") == listing
}
