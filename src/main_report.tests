// The command's report, in full.
import server/scenarios
import ./main { expect_output }

const random_ending = """
  ~ Overflow figures are approximate, and so are the sizes and costs that follow from them.
    Overflow is treated as random traffic, but it comes in bursts, so expect more blocking on
    the links that take it.
  """

const bursts_ending = """
  ~ Overflow figures are approximate, and so are the sizes and costs that follow from them.
    Bursts of overflow are allowed for by the equivalent random method.
    A link that takes overflow may still block several times its target.
  """

fn expect_report(arguments: Str, network: Str, figures: Str) {
  expect_output(arguments, network, "{figures}\n\n{random_ending}")
}

fn expect_bursts_report(arguments: Str, network: Str, figures: Str) {
  expect_output(arguments, network, "{figures}\n\n{bursts_ending}")
}

test "overflow passes through three tiers" with scenarios {
  expect_report(
    "--target 0.005",
    """
      link,overflow,module,price,target,am,pm
      final,,30,1250.50,,21,17
      tandem,final,12,640,0.2,4,6
      east,tandem,24,900,0.3,20,31
      west,tandem,24,900,0.1,22.5,9
      """,
    """
      Links         4
      Circuits      156
      Cost          6,481.00
      Busiest hour  am, with 67.50 erlangs

      Sizes, with each link's load and blocking in its busiest hour
      link    overflow  modules  circuits     cost  busiest hour  erlangs  blocking  target
      final   -          2 x 30        60  2501.00  am             ~21.00   ~0.000%    0.5%
      tandem  final      2 x 12        24  1280.00  pm             ~14.98   ~0.831%     20%
      east    tandem     1 x 24        24   900.00  pm              31.00   28.977%     30%
      west    tandem     2 x 24        48  1800.00  am              22.50    0.000%     10%

      Losing a link: the extra traffic that's lost, and the other links that then miss their targets
      link    erlang-hours  worst hour  erlangs  links over target  worst hit  blocking
      final         ~38.12  am           ~21.00                  0  -                 -
      tandem         ~0.00  pm            ~0.00                  0  -                 -
      east           ~0.00  pm            ~0.00                  1  tandem     ~38.883%
      west           ~0.00  am            ~0.00                  1  tandem     ~22.757%
      """,
  )
}

test "ties keep the input's order, and a strict target adds places" with scenarios {
  expect_report(
    "",
    """
      link,overflow,module,price,target,a,b,c
      idle,,30,5,,0,0,0
      second,,1,10,,1,4,4
      first,,1,10,,4,4,1
      strict,,1,2.5,0.0000125,3,0,3
      """,
    """
      Links         4
      Circuits      34
      Cost          235.00
      Busiest hour  a, with 8.00 erlangs

      Sizes, with each link's load and blocking in its busiest hour
      link    overflow  modules  circuits    cost  busiest hour  erlangs  blocking    target
      idle    -          0 x 30         0    0.00  a                0.00  0.00000%        1%
      second  -          10 x 1        10  100.00  b                4.00  0.53075%        1%
      first   -          10 x 1        10  100.00  a                4.00  0.53075%        1%
      strict  -          14 x 1        14   35.00  a                3.00  0.00027%  0.00125%

      Losing a link: the extra traffic that's lost, and the other links that then miss their targets
      link    erlang-hours  worst hour  erlangs  links over target  worst hit  blocking
      second          8.96  b              3.98                  0  -                 -
      first           8.96  a              3.98                  0  -                 -
      strict          6.00  a              3.00                  0  -                 -
      idle            0.00  -              0.00                  0  -                 -
      """,
  )
}

test "--bursts enlarges a link that takes overflow" with scenarios {
  expect_bursts_report(
    "--bursts",
    """
      link,overflow,module,price,target,10:00
      direct,final,1,40,0.1,100
      final,,1,50,,0
      """,
    """
      Links         2
      Circuits      129
      Cost          5,480.00
      For bursts    +15 circuits, +750.00
      Busiest hour  10:00, with 100.00 erlangs

      Sizes, with each link's load and blocking in its worst hour
      link    overflow  modules  circuits  extra     cost  busiest hour  worst hour  erlangs  peakedness  blocking  target
      direct  final      97 x 1        97     +0  3880.00  10:00         10:00        100.00        1.00    9.493%     10%
      final   -          32 x 1        32    +15  1600.00  10:00         10:00         ~9.49       ~4.85   ~0.828%      1%

      Losing a link: the extra traffic that's lost, and the other links that then miss their targets
      link    erlang-hours  worst hour  erlangs  links over target  worst hit  blocking
      direct        ~68.37  10:00        ~68.37                  1  final      ~68.452%
      final          ~9.41  10:00         ~9.41                  0  -                 -
      """,
  )
}

test "a link's worst hour needn't be its busiest" with scenarios {
  expect_bursts_report(
    "--bursts",
    """
      link,overflow,module,price,target,day,evening
      homes,final,24,900,0.25,40,110
      final,,1,50,,30,4
      """,
    """
      Links         2
      Circuits      141
      Cost          5,850.00
      For bursts    +3 circuits, +150.00
      Busiest hour  evening, with 114.00 erlangs

      Sizes, with each link's load and blocking in its worst hour
      link   overflow  modules  circuits  extra     cost  busiest hour  worst hour  erlangs  peakedness  blocking  target
      homes  final      4 x 24        96     +0  3600.00  evening       evening      110.00        1.00   16.522%     25%
      final  -          45 x 1        45     +3  2250.00  day           evening      ~22.17       ~3.53   ~0.828%      1%

      Losing a link: the extra traffic that's lost, and the other links that then miss their targets
      link   erlang-hours  worst hour  erlangs  links over target  worst hit  blocking
      homes        ~95.89  evening      ~69.44                  1  final      ~61.073%
      final        ~51.92  day          ~29.93                  0  -                 -
      """,
  )
}

test "a larger link passes on less, so the next may shrink" with scenarios {
  expect_bursts_report(
    "--bursts",
    """
      link,overflow,module,price,target,am,pm
      direct,tandem,24,900,0.3,90,70
      tandem,final,30,1250,0.1,6,10
      final,,1,50,,10,8
      """,
    """
      Links         3
      Circuits      150
      Cost          6,100.00
      For bursts    +27 circuits, +1,100.00
      Busiest hour  am, with 106.00 erlangs

      Sizes, with each link's load and blocking in its worst hour
      link    overflow  modules  circuits  extra     cost  busiest hour  worst hour  erlangs  peakedness  blocking  target
      direct  tandem     3 x 24        72     +0  2700.00  am            am            90.00        1.00   23.204%     30%
      tandem  final      2 x 30        60    +30  2500.00  am            am           ~26.88       ~2.78   ~0.025%     10%
      final   -          18 x 1        18     -3   900.00  am            am           ~10.01       ~1.00   ~0.722%      1%

      Losing a link: the extra traffic that's lost, and the other links that then miss their targets
      link    erlang-hours  worst hour  erlangs  links over target  worst hit  blocking
      direct        ~44.95  am           ~30.46                  2  final      ~64.318%
      tandem        ~28.19  am           ~20.44                  1  final      ~55.617%
      final         ~17.93  am            ~9.93                  0  -                 -
      """,
  )
}

test "a trace of overflow counts as random" with scenarios {
  expect_bursts_report(
    "--bursts",
    """
      link,overflow,module,price,target,h
      light,trace,120,10,,81
      trace,,1,1,,0
      heavier,more,120,10,,86
      more,,1,1,,0
      idle,,30,5,,0
      """,
    """
      Links         5
      Circuits      252
      Cost          32.00
      For bursts    +10 circuits, +10.00
      Busiest hour  h, with 167.00 erlangs

      Sizes, with each link's load and blocking in its worst hour
      link     overflow  modules  circuits  extra   cost  busiest hour  worst hour  erlangs  peakedness  blocking  target
      light    trace     1 x 120       120     +0  10.00  h             h             81.00        1.00    0.001%      1%
      trace    -           1 x 1         1     +0   1.00  h             h             ~0.00       ~1.00   ~0.084%      1%
      heavier  more      1 x 120       120     +0  10.00  h             h             86.00        1.00    0.009%      1%
      more     -          11 x 1        11    +10  11.00  h             h             ~0.01       ~3.45   ~0.572%      1%
      idle     -          0 x 30         0     +0   0.00  h             h              0.00        1.00    0.000%      1%

      Losing a link: the extra traffic that's lost, and the other links that then miss their targets
      link     erlang-hours  worst hour  erlangs  links over target  worst hit  blocking
      light          ~80.01  h            ~80.01                  1  trace      ~98.780%
      heavier        ~75.14  h            ~75.14                  1  more       ~87.375%
      more            ~0.01  h             ~0.01                  0  -                 -
      trace           ~0.00  h             ~0.00                  0  -                 -
      idle             0.00  -              0.00                  0  -                 -
      """,
  )
}

test "an outage that loses less than usual loses nothing" with scenarios {
  expect_bursts_report(
    "--bursts",
    """
      link,overflow,module,price,target,a,b
      big,final,205,100,,183,0
      small,final,2,10,0.2,0.5,0
      final,,14,70,0.2,0,3
      """,
    """
      Links         3
      Circuits      221
      Cost          180.00
      For bursts    +0 circuits, +0.00
      Busiest hour  a, with 183.50 erlangs

      Sizes, with each link's load and blocking in its worst hour
      link   overflow  modules  circuits  extra    cost  busiest hour  worst hour  erlangs  peakedness  blocking  target
      big    final     1 x 205       205     +0  100.00  a             a            183.00        1.00    0.822%      1%
      small  final       1 x 2         2     +0   10.00  a             a              0.50        1.00    7.692%     20%
      final  -          1 x 14        14     +0   70.00  b             a             ~1.54       ~6.82   ~9.946%     20%

      Losing a link: the extra traffic that's lost, and the other links that then miss their targets
      link   erlang-hours  worst hour  erlangs  links over target  worst hit  blocking
      big         ~168.97  a           ~168.97                  1  final      ~92.396%
      final         ~4.39  b             ~3.00                  0  -                 -
      small         ~0.00  -             ~0.00                  0  -                 -
      """,
  )
}

test "--bursts adds nothing to a network with no overflow" with scenarios {
  expect_bursts_report(
    "-t 0.001 -b",
    """
      link,overflow,module,price,target,a,b
      island,,12,640,,5.5,9
      coast,,30,1250.50,0.02,44,44
      """,
    """
      Links         2
      Circuits      84
      Cost          3,781.00
      For bursts    +0 circuits, +0.00
      Busiest hour  b, with 53.00 erlangs

      Sizes, with each link's load and blocking in its worst hour
      link    overflow  modules  circuits  extra     cost  busiest hour  worst hour  erlangs  peakedness  blocking  target
      island  -          2 x 12        24     +0  1280.00  b             b              9.00        1.00    0.002%    0.1%
      coast   -          2 x 30        60     +0  2501.00  a             a             44.00        1.00    0.382%      2%

      Losing a link: the extra traffic that's lost, and the other links that then miss their targets
      link    erlang-hours  worst hour  erlangs  links over target  worst hit  blocking
      coast          87.66  a             43.83                  0  -                 -
      island         14.50  b              9.00                  0  -                 -
      """,
  )
}

test "the report warns that --bursts may still leave a link short" with scenarios {
  expect_bursts_report(
    "--bursts",
    """
      link,overflow,module,price,target,10:00
      direct,final,24,900,0.01,300
      final,,1,50,0.01,5
      """,
    """
      Links         2
      Circuits      352
      Cost          13,400.00
      For bursts    +4 circuits, +200.00
      Busiest hour  10:00, with 305.00 erlangs

      Sizes, with each link's load and blocking in its worst hour
      link    overflow  modules  circuits  extra      cost  busiest hour  worst hour  erlangs  peakedness  blocking  target
      direct  final     14 x 24       336     +0  12600.00  10:00         10:00        300.00        1.00    0.278%      1%
      final   -          16 x 1        16     +4    800.00  10:00         10:00         ~5.83       ~2.01   ~0.886%      1%

      Losing a link: the extra traffic that's lost, and the other links that then miss their targets
      link    erlang-hours  worst hour  erlangs  links over target  worst hit  blocking
      direct       ~289.00  10:00       ~289.00                  1  final      ~94.772%
      final          ~5.78  10:00         ~5.78                  0  -                 -
      """,
  )
}
