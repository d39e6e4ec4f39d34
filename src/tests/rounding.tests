// How the flow, the storm levels and the total are rounded.
import server/scenarios
import /src/main { with_tool }
import ./output { printed, run_sampler }

test "the levels are rounded like the flow, and may be at either end of their range"
    with scenarios {
  with_tool(() => {
    for (options, input, began, ended) in [
      ("--start 1.0004 --hold 0", "0,0.9995\n3,0.9995\n4,0.9994", 1, 4),
      ("--start 1.0005 --stop 0.9995 --hold 0", "0,1\n2,1\n3,1.0005\n6,1\n7,0.999", 3, 7),
      ("--start 0.001", "0,0.001\n4,0.001\n5,0\n99,0", 1, 65),
      ("--start 100000 --hold 10080", "0,100000\n4,100000\n5,0\n20000,0", 1, 10_085),
    ] {
      expect run_sampler("{options} --leaves 0", input).storms is [storm]
        and storm.began == began
        and storm.ended == ended
    }
  })
}

test "a flow that's just under a half liter a second rounds down" with scenarios {
  input = "0,4\n10,4\n11,0.0005\n30,0.0005\n31,0.00049999\n50,0.00049999\n"
  options = "--start 1 --stop 0.001 --hold 10 --leaves 0"
  with_tool(() => {
    expect printed(options, input) == """
      Bottle  First  Last  Every m3  Good  Interrupted  Missed  Estimated mL  Actual mL
           1   0:01  0:01     flush     1            0       0           200        199
           2   0:06  0:10      1000     2            0       0           400        398

      Storm  Began  Ended  Bottles  Flow m3  Covered m3
          1   0:01   0:41      1-2     2281        2000

      The record ended with 22 of the bottles still open.
      Flow: 2521 m3 in all, 2000 m3 of it covered by good doses.
      Battery: 86 of 7000 mAh used.

      """
  })
}

test "on a long fall, a flow that's on a half liter a second still rounds up" with scenarios {
  input = each("0,18\n36000,0\n36100,0\n", "0,18\n18000,9\n36000,0\n36100,0\n")
  options = "--start 0.001 --interval 1000000 --leaves 0"
  with_tool(() => {
    expect printed(options, input) == """
      Bottle   First    Last  Every m3  Good  Interrupted  Missed  Estimated mL  Actual mL
           1    0:01    0:01     flush     1            0       0           200        200
           2   15:40   65:18   1000000     4            0       0           800        798
           3   82:55  139:45   1000000     4            0       0           800        801
           4  160:20  228:51   1000000     4            0       0           800        798
           5  254:42  347:39   1000000     4            0       0           800        796
           6  387:29  509:51   1000000     3            0       0           600        598

      Storm  Began   Ended  Bottles   Flow m3  Covered m3
          1   0:01  601:00      1-6  19438920    19000000

      The record ended with 18 of the bottles still open.
      Flow: 19440000 m3 in all, 19000000 m3 of it covered by good doses.
      Battery: 683 of 7000 mAh used.

      """
  })
}

test "a long fall that's below --stop for only one wake doesn't split its storm" with scenarios {
  input = "0,18\n36000,0\n36060,18\n"
  options = "--start 1 --stop 0.001 --hold 1 --interval 1000000 --leaves 0"
  with_tool(() => {
    expect printed(options, input) == """
      Bottle   First    Last  Every m3  Good  Interrupted  Missed  Estimated mL  Actual mL
           1    0:01    0:01     flush     1            0       0           200        200
           2   15:40   65:18   1000000     4            0       0           800        798
           3   82:55  139:45   1000000     4            0       0           800        801
           4  160:20  228:51   1000000     4            0       0           800        798
           5  254:42  347:39   1000000     4            0       0           800        796
           6  387:29  509:51   1000000     3            0       0           600        598

      Storm  Began  Ended  Bottles   Flow m3  Covered m3
          1   0:01      -      1-6  19471320    19000000
      Storm 1 hadn't ended by 601:00, and its flow is counted only that far.

      The record ended with 19 of the bottles still open.
      Flow: 19472400 m3 in all, 19000000 m3 of it covered by good doses.
      Battery: 683 of 7000 mAh used.

      """
  })
}

// These are 1795.5, 18193.5 and 8425.5 m³. No rule says which way a total's half goes, but the same
// record has to keep its answer.
test "a total that ends in half a m³ keeps its rounding" with scenarios {
  with_tool(() => {
    for (input, total) in [
      ("0,17.06\n3,2.89\n", 1796),
      ("0,2.95\n191,0\n243,0.43\n291,0\n", 18_194),
      ("0,0.79\n4,0.33\n11,2.77\n62,0\n90,4.05\n", 8425),
    ] {
      expect run_sampler("", input).flow.starts_with("Flow: {total} m3 in all")
    }
  })
}
