Load plan for FX 101 on Example feeder
Loaded 4 of 6 containers, 5,690 kg. No safe plan carries more weight.

Position  Container  Size  Arm mm  Weight kg  Limit kg  Margin kg
A         AKE2002    AKE    7,000        980     1,200        220
BC        PAG1001    PAG   10,750      2,600     3,000        400
D         AKE2001    AKE   14,500      1,350     1,500        150
E         AKE2003    AKE   17,000        760     1,000        240

Left behind  Size  Weight kg  Why
AKE2004      AKE         540  every position that could take it is filled or overlapped
PMC3001      PMC       2,100  no position accepts this size

Stretch  From mm   To mm  Cargo kg  Limit kg  Margin kg
Forward    5,000  11,000     3,580     3,600         20
Aft       13,000  19,000     2,110     3,500      1,390

Balance  Fuel kg  Total kg   CG mm  Forward margin mm  Aft margin mm
Takeoff    4,200    21,890  12,057                201            343
Landing      800    18,490  12,053                332            347

The center of gravity stays inside the envelope from takeoff to landing.
The least forward margin is 201 mm, with about 4,200 kg of fuel aboard.
The least aft margin is 267 mm, with about 2,229 kg of fuel aboard.
At its center of gravity, takeoff is 1,110 kg under the envelope's limit.
The aircraft stays inside the envelope down to 0 kg of fuel, where the fuel table ends.
