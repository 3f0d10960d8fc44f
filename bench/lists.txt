Instructions without whole rows and with them, by test/speed.py --record
 796850080  795534010  an enlarged photo
  39842464   39776596  a shrunk photo
     96419      94288  huge fills, 640 x 480
     96419      94288  fills in the blank color, 640 x 480
    708256     708256  thin fills, 640 x 480
    303561     303561  empty fills, 640 x 480
      1341       1341  refused fills, 640 x 480
    111517     107610  copies down and right, 640 x 480
    112435     108510  copies left, 640 x 480
    112210     108510  copies in place, 640 x 480
   1209722    1209722  thin copies, 640 x 480
    359721     359721  hidden copies, 640 x 480
    636156     636156  diagonal lines, 640 x 480
    633145     633145  flat lines, 640 x 480
    635716     635716  steep lines, 640 x 480
   1080441    1080441  lines that enter late, 640 x 480
   1124121    1124121  lines that miss, 640 x 480
    137175     133313  huge triangles, 640 x 480
   1416199    1416199  thin triangles, 640 x 480
   1432622    1432622  triangles with empty rows, 640 x 480
   1754361    1754361  triangles of two rows, 640 x 480
    422121     422121  hidden triangles, 640 x 480
    118177     114002  full images, 640 x 480
   1422058    1422058  thin images, 640 x 480
    963312     743502  huge images, 640 x 480
    963116     743380  shrunk images, 640 x 480
   1826598    1824831  thin shrunk images, 640 x 480
    475161     475161  hidden images, 640 x 480
      2121       2121  refused images, 640 x 480
   1211702     935495  full stencils, 640 x 480
   1261956     974255  huge stencils, 640 x 480
   1261794     974133  shrunk stencils, 640 x 480
   1925971    1924114  thin stencils, 640 x 480
    350361     350361  empty stencils, 640 x 480
    629107     629107  huge fills, 4 x 4
    629107     629107  fills in the blank color, 4 x 4
    716606     716606  thin fills, 4 x 4
    303561     303561  empty fills, 4 x 4
      1341       1341  refused fills, 4 x 4
    887901     887901  copies down and right, 4 x 4
    919661     919661  copies left, 4 x 4
    882756     882756  copies in place, 4 x 4
    993367     993367  thin copies, 4 x 4
    359721     359721  hidden copies, 4 x 4
    955641     955641  diagonal lines, 4 x 4
    926521     926521  flat lines, 4 x 4
    943161     943161  steep lines, 4 x 4
   1080441    1080441  lines that enter late, 4 x 4
   1158441    1158441  lines that miss, 4 x 4
   1485929    1485929  huge triangles, 4 x 4
   1530000    1530000  thin triangles, 4 x 4
   1654521    1654521  triangles with empty rows, 4 x 4
   1754361    1754361  triangles of two rows, 4 x 4
    422121     422121  hidden triangles, 4 x 4
   1078940    1078940  full images, 4 x 4
   1195294    1195294  thin images, 4 x 4
   1325881    1325881  huge images, 4 x 4
   1315481    1315481  shrunk images, 4 x 4
   1439521    1439521  thin shrunk images, 4 x 4
    475161     475161  hidden images, 4 x 4
      2121       2121  refused images, 4 x 4
   1422601    1422601  full stencils, 4 x 4
   1464201    1464201  huge stencils, 4 x 4
   1453801    1453801  shrunk stencils, 4 x 4
   1507422    1507422  thin stencils, 4 x 4
    350361     350361  empty stencils, 4 x 4
