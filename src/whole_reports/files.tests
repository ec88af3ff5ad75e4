// Files as spreadsheets save them.
import server/scenarios
import ../main { Sample, expect_report }

test "quotes that close on their own line hide no row" with scenarios {
  sample = Sample {
    stations: "station,seconds\nA,\nB,60\nC,60\n",
    trips: "from,to,trips,note\r\nA,B,10,\"counted, twice\"\r\n\"A\",C,10,\"\"\"\"\r\nB,C,5000,\"\"\"\"\r\n",
  }

  expect_report(
    sample,
    "--fleet 4 --express 2:0 --limit 60 --capacity 80",
    """
      The old plan stays: no better plan was found for this limit and capacity.
      An hour's riders spend 204.2 hours waiting and riding.
      This plan is overfull: its fullest bus carries 240, and the capacity is 80.

      Stopping patterns
             Old local  Old express 1
      Buses          4              0
      A           stop              -
      B           stop              -
      C           stop              -

      Fullest buses
      Service    Segment  Per bus  Buses  Needed
      Old local  B > C       *240      4      12

      Old plan's segment loads, in riders an hour
      Segment  local  per bus
      A > B       20        1
      B > C     5010     *240
      C > B        0        0
      B > A        0        0

      """,
  )
}
