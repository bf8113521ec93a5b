// What --list blocks and --list pieces show, and how every listing writes a name.
import csv
import server/scenarios { CommandResult }
import ./command { files_of, files_with_areas, run_on }
import ./quarries { three_benches, top_and_low }

test "--list blocks accounts for every block's whole length" with scenarios {
  expected = """
    hole,bench,change,old_grade,old_cao,old_mgo,old_sio2,new_grade,new_cao,new_mgo,new_sio2,length,sampled,lost,unlogged,undrilled
    A,Top,waste_to_saleable,waste,27.00,0.50,0.50,lime,54.00,1.00,1.00,10.000,8.000,1.500,0.500,0.000
    A,Middle,never_graded,ungraded,,,,ungraded,,,,10.000,0.000,0.000,2.000,8.000

    """
  files = files_of(three_benches, "A,120,90,12\n", "A,0,8,54,1,1\nA,8,9.5,,,\n")
  expect run_on(files, "--list blocks") == CommandResult { stdout: expected }
}

test "--list blocks ends each row with its tonnes, by its upright height" with scenarios {
  expected = """
    hole,bench,change,old_grade,old_cao,old_mgo,old_sio2,new_grade,new_cao,new_mgo,new_sio2,length,sampled,lost,unlogged,undrilled,tonnes
    A,Top,now_ungraded,lime,54.00,1.00,1.00,ungraded,,,,2.500,1.000,0.000,0.000,1.500,3
    A,Low,unchanged,lime,54.00,1.00,1.00,lime,54.00,1.00,1.00,10.000,10.000,0.000,0.000,0.000,25
    B,Top,unchanged,cement,50.00,2.00,5.00,cement,50.00,2.00,5.00,20.000,20.000,0.000,0.000,0.000,306
    B,Low,now_ungraded,cement,50.00,2.00,5.00,ungraded,,,,20.000,0.000,0.000,0.000,20.000,306

    """
  samples = "A,0,1,54,1,1\nA,1,11,54,1,1\nB,0,8,50,2,5\nB,8,20,50,2,5\n"
  files = files_with_areas(top_and_low, "A,111,90,11,1\nB,120,30,20,12.25\n", samples)
  expect run_on(files, "--density 2.5 --list blocks") == CommandResult { stdout: expected }
}

test "--list blocks has the heading tonnes even if there are no holes" with scenarios {
  expected = """
    hole,bench,change,old_grade,old_cao,old_mgo,old_sio2,new_grade,new_cao,new_mgo,new_sio2,length,sampled,lost,unlogged,undrilled,tonnes

    """
  files = files_with_areas("Top,100,90\n", "", "")
  expect run_on(files, "--density 2.5 --list blocks") == CommandResult { stdout: expected }
}

test "--list pieces shows every piece, even lost core and stone outside the benches"
    with scenarios {
  expected = """
    hole,bench,sample_from,sample_to,from,to,length,cao,mgo,sio2
    A,,0.000,25.000,0.000,2.000,2.000,54.00,0.00,1.00
    A,Top,0.000,25.000,2.000,22.000,20.000,54.00,0.00,1.00
    A,Middle,0.000,25.000,22.000,25.000,3.000,54.00,0.00,1.00
    A,Bottom,60.000,63.000,60.000,62.000,2.000,,,
    A,,60.000,63.000,62.000,63.000,1.000,,,

    """
  files = files_of(three_benches, "A,121,30,63\n", "A,0,25,54,0,1\nA,60,63,,,\n")
  expect run_on(files, "--list pieces") == CommandResult { stdout: expected }
}

test "--list pieces goes by hole and depth, and doesn't warn of a hole in no bench" with scenarios {
  expected = """
    hole,bench,sample_from,sample_to,from,to,length,cao,mgo,sio2
    A,,0.000,23.500,0.000,2.000,2.000,54.00,0.00,1.00
    A,Top,0.000,23.500,2.000,22.000,20.000,54.00,0.00,1.00
    A,Low,0.000,23.500,22.000,23.500,1.500,54.00,0.00,1.00
    A,Low,40.000,43.000,40.000,42.000,2.000,,,
    A,,40.000,43.000,42.000,43.000,1.000,,,
    Z,,0.000,4.000,0.000,4.000,4.000,50.00,2.00,5.00

    """
  samples = "Z,0,4,50,2,5\nA,40,43,,,\nA,0,23.5,54,0,1\n"
  files = files_of("Top,100,90\nLow,90,80\n", "A,101,30,43\nZ,9.5,90,4\n", samples)
  expect run_on(files, "--list pieces") == CommandResult { stdout: expected }
}

test "--list pieces is the same with --density" with scenarios {
  files = files_with_areas(top_and_low, "A,120,90,20,400\n", "A,0,15,54,1,1\n")
  listed = run_on(files, "--list pieces")
  expect listed.stdout.lines().size == 3
  expect run_on(files, "--list pieces --density 2.5") == listed
}

test "a listed name can't run as a formula in a spreadsheet" with scenarios {
  files = files_of(three_benches, "=A,120,90,1\n", "=A,0,1,54,1,1\n")
  listing = run_on(files, "--list {each("blocks", "pieces")}").stdout
  expect listing.lines()[1].starts_with(`"'=A","Top",`)
}

test "a listed name isn't changed into a number by a spreadsheet" with scenarios {
  files = files_of("1E5,120,110\n110,110,100\n", "007,120,90,11\n", "007,0,11,54,1,1\n")
  listing = run_on(files, "--list {each("blocks", "pieces")}").stdout
  expect csv.rows(listing, ',')[1..].map(row => "{row[0]} {row[1]}") == ["'007 '1E5", "'007 110"]
}

test "a bench's name in --list tonnes is safe from a spreadsheet" with scenarios {
  files = files_with_areas("=A,130,120\n007,120,110\n110,110,100\n", "A,130,90,30,1\n", "")
  listing = run_on(files, "--density 2 --list tonnes").stdout
  expect csv.rows(listing, ',')[1..].map(row => row[0]) == ["'=A", "'007", "110"]
}
