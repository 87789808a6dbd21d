Links         6
Circuits      306
Cost          15,692.00
Busiest hour  14:00, with 184.50 erlangs

Sizes, with each link's load and blocking in its busiest hour
link          overflow      modules  circuits     cost  busiest hour  erlangs  blocking  target
north-south   north-tandem   2 x 24        48  1800.00  10:00           46.20    8.668%     10%
north-east    north-tandem   2 x 24        48  1800.00  14:00           23.80    0.000%     10%
north-tandem  backbone       1 x 30        30  1250.00  10:00          ~16.50   ~0.087%      1%
airport-city  backbone       2 x 24        48  1800.00  20:00           41.30    3.954%      5%
backbone      -              4 x 30       120  8402.00  10:00          ~74.42   ~0.000%    0.5%
island        -              1 x 12        12   640.00  20:00            5.50    0.657%      1%

Losing a link: the extra traffic that's lost, and the other links that then miss their targets
link          erlang-hours  worst hour  erlangs  links over target  worst hit     blocking
backbone           ~255.57  10:00        ~74.42                  0  -                    -
island               13.86  20:00          5.46                  0  -                    -
airport-city         ~2.69  14:00         ~1.68                  1  backbone       ~1.585%
north-south          ~1.36  10:00         ~1.25                  2  north-tandem  ~50.472%
north-tandem         ~0.05  10:00         ~0.05                  0  -                    -
north-east           ~0.00  10:00         ~0.00                  1  north-tandem  ~24.196%

~ Overflow figures are approximate, and so are the sizes and costs that follow from them.
  Overflow is treated as random traffic, but it comes in bursts, so expect more blocking on
  the links that take it.
