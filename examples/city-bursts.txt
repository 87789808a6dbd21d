Links         6
Circuits      306
Cost          15,692.00
For bursts    +0 circuits, +0.00
Busiest hour  14:00, with 184.50 erlangs

Sizes, with each link's load and blocking in its worst hour
link          overflow      modules  circuits  extra     cost  busiest hour  worst hour  erlangs  peakedness  blocking  target
north-south   north-tandem   2 x 24        48     +0  1800.00  10:00         10:00         46.20        1.00    8.668%     10%
north-east    north-tandem   2 x 24        48     +0  1800.00  14:00         14:00         23.80        1.00    0.000%     10%
north-tandem  backbone       1 x 30        30     +0  1250.00  10:00         10:00        ~16.50       ~1.68   ~0.628%      1%
airport-city  backbone       2 x 24        48     +0  1800.00  20:00         20:00         41.30        1.00    3.954%      5%
backbone      -              4 x 30       120     +0  8402.00  10:00         10:00        ~74.51       ~1.00   ~0.000%    0.5%
island        -              1 x 12        12     +0   640.00  20:00         20:00          5.50        1.00    0.657%      1%

Losing a link: the extra traffic that's lost, and the other links that then miss their targets
link          erlang-hours  worst hour  erlangs  links over target  worst hit     blocking
backbone           ~255.66  10:00        ~74.51                  0  -                    -
island               13.86  20:00          5.46                  0  -                    -
airport-city         ~2.71  14:00         ~1.68                  1  backbone       ~1.586%
north-south          ~1.99  10:00         ~1.74                  2  north-tandem  ~50.472%
north-tandem         ~0.08  10:00         ~0.08                  0  -                    -
north-east           ~0.01  10:00         ~0.01                  1  north-tandem  ~24.982%

~ Overflow figures are approximate, and so are the sizes and costs that follow from them.
  Bursts of overflow are allowed for by the equivalent random method.
  A link that takes overflow may still block several times its target.
