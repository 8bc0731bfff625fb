REMARK   1 A MADE-UP PROTEIN WITH ITS LID CLOSED. THIS IS NOT EXPERIMENTAL DATA.
ATOM      3  CA  THR A   3       3.000  -7.161 -10.287  1.00 20.00           C
ATOM      4  CA  LEU A   4       4.500  -3.850 -11.492  1.00 20.00           C
ATOM      5  CA  LYS A   5       6.000  -3.238  -8.022  1.00 20.00           C
ATOM      6  CA  LYS A   6       7.500  -6.762  -8.022  1.00 20.00           C
ATOM      7  CA  ILE A   7       9.000  -6.150 -11.492  1.00 20.00           C
ATOM      8  CA  GLU A   8      10.500  -2.839 -10.287  1.00 20.00           C
ATOM      9  CA  PHE A   9      12.000  -4.601  -7.235  1.00 20.00           C
ATOM     10  CA  LYS A  10      13.500  -7.300  -9.500  1.00 20.00           C
ATOM     11  CA  ALA A  11      15.000  -4.601 -11.765  1.00 20.00           C
ATOM     12  CA  ALA A  12      16.500  -2.839  -8.713  1.00 20.00           C
ATOM     13  CA  LEU A  13      18.000  -6.150  -7.508  1.00 20.00           C
ATOM     14  CA  LYS A  14      19.500  -6.762 -10.978  1.00 20.00           C
ATOM     15  CA  ARG A  15      21.000  -3.238 -10.978  1.00 20.00           C
ATOM     16  CA  ALA A  16      22.500  -3.850  -7.508  1.00 20.00           C
ATOM     17  CA  THR A  17      24.000  -7.161  -8.713  1.00 20.00           C
ATOM     18  CA  THR A  18      25.500  -5.399 -11.765  1.00 20.00           C
ATOM     19  CA  SER A  19      29.154  -5.671 -10.759  1.00 20.00           C
ATOM     20  CA  ASN A  20      30.968  -6.759  -7.603  1.00 20.00           C
ATOM     21  CA  ASP A  21      29.540  -7.833  -4.249  1.00 20.00           C
ATOM     22  CA  ALA A  22      26.000  -8.257  -2.935  1.00 20.00           C
ATOM     23  CA  ARG A  23      24.500 -11.622  -1.888  1.00 20.00           C
ATOM     24  CA  LEU A  24      23.000 -10.006   1.244  1.00 20.00           C
ATOM     25  CA  THR A  25      21.500  -7.203  -0.891  1.00 20.00           C
ATOM     26  CA  LEU A  26      20.000  -9.792  -3.281  1.00 20.00           C
ATOM     27  CA  VAL A  27      18.500 -11.696  -0.316  1.00 20.00           C
ATOM     28  CA  GLU A  28      17.000  -8.445   1.044  1.00 20.00           C
ATOM     29  CA  GLU A  29      15.500  -7.670  -2.394  1.00 20.00           C
ATOM     30  CA  VAL A  30      14.000 -11.190  -2.560  1.00 20.00           C
ATOM     31  CA  MET A  31      12.500 -10.743   0.935  1.00 20.00           C
ATOM     32  CA  GLN A  32      11.000  -7.378  -0.112  1.00 20.00           C
ATOM     33  CA  ILE A  33       9.500  -8.994  -3.244  1.00 20.00           C
ATOM     34  CA  ILE A  34       8.000 -11.797  -1.109  1.00 20.00           C
ATOM     35  CA  ALA A  35       6.500  -9.208   1.281  1.00 20.00           C
ATOM     36  CA  GLN A  36       5.000  -7.304  -1.684  1.00 20.00           C
ATOM     37  CA  THR A  37       3.500 -10.555  -3.044  1.00 20.00           C
ATOM     38  CA  GLU A  38       2.000 -11.330   0.394  1.00 20.00           C
ATOM     39  CA  GLN A  39       0.500  -7.810   0.560  1.00 20.00           C
ATOM     40  CA  GLY A  40      -1.999  -6.740   3.212  1.00 20.00           C
ATOM     41  CA  GLY A  41      -5.403  -7.849   1.938  1.00 20.00           C
ATOM     42  CA  GLY A  42      -6.738  -8.385   5.455  1.00 20.00           C
ATOM     43  CA  GLY A  43      -3.520  -9.995   6.677  1.00 20.00           C
ATOM     44  CA  ASP A  44      -2.624  -8.155   9.879  1.00 20.00           C
ATOM     45  CA  LYS A  45       1.000  -8.957  10.691  1.00 20.00           C
ATOM     46  CA  LEU A  46       2.500  -9.893   7.294  1.00 20.00           C
ATOM     47  CA  ILE A  47       4.000  -6.385   6.962  1.00 20.00           C
ATOM     48  CA  ARG A  48       5.500  -6.667  10.475  1.00 20.00           C
ATOM     49  CA  MET A  49       7.000 -10.078   9.587  1.00 20.00           C
ATOM     50  CA  PHE A  50       8.500  -8.611   6.383  1.00 20.00           C
ATOM     51  CA  ALA A  51      10.000  -5.710   8.383  1.00 20.00           C
ATOM     52  CA  LEU A  52      11.500  -8.184  10.893  1.00 20.00           C
ATOM     53  CA  GLN A  53      13.000 -10.226   8.021  1.00 20.00           C
ATOM     54  CA  GLU A  54      14.500  -7.043   6.509  1.00 20.00           C
ATOM     55  CA  TYR A  55      16.000  -6.107   9.906  1.00 20.00           C
ATOM     56  CA  PHE A  56      17.500  -9.615  10.238  1.00 20.00           C
ATOM     57  CA  ALA A  57      19.000  -9.333   6.725  1.00 20.00           C
ATOM     58  CA  GLU A  58      20.500  -5.922   7.613  1.00 20.00           C
ATOM     59  CA  ALA A  59      22.000  -7.389  10.817  1.00 20.00           C
ATOM     60  CA  MET A  60      23.500 -10.290   8.817  1.00 20.00           C
ATOM     61  CA  LYS A  61      25.000  -7.816   6.307  1.00 20.00           C
ATOM     62  CA  ASN A  62      26.600  -5.670   9.014  1.00 20.00           C
ATOM     63  CA  SER A  63      27.321  -4.716  12.602  1.00 20.00           C
ATOM     64  CA  ASN A  64      27.093  -1.900  15.155  1.00 20.00           C
ATOM     65  CA  ALA A  65      24.000  -1.700  17.400  1.00 20.00           C
ATOM     66  CA  THR A  66      22.500  -4.399  15.135  1.00 20.00           C
ATOM     67  CA  TYR A  67      21.000  -6.161  18.187  1.00 20.00           C
ATOM     68  CA  ALA A  68      19.500  -2.850  19.392  1.00 20.00           C
ATOM     69  CA  VAL A  69      18.000  -2.238  15.922  1.00 20.00           C
ATOM     70  CA  VAL A  70      16.500  -5.762  15.922  1.00 20.00           C
ATOM     71  CA  LYS A  71      15.000  -5.150  19.392  1.00 20.00           C
ATOM     72  CA  LEU A  72      13.500  -1.839  18.187  1.00 20.00           C
ATOM     73  CA  MET A  73      12.000  -3.601  15.135  1.00 20.00           C
ATOM     74  CA  GLU A  74      10.500  -6.300  17.400  1.00 20.00           C
ATOM     75  CA  MET A  75       9.000  -3.601  19.665  1.00 20.00           C
ATOM     76  CA  ALA A  76       7.500  -1.839  16.613  1.00 20.00           C
ATOM     77  CA  GLU A  77       6.000  -5.150  15.408  1.00 20.00           C
ATOM     78  CA  GLU A  78       4.500  -5.762  18.878  1.00 20.00           C
ATOM     79  CA  MET A  79       3.000  -2.238  18.878  1.00 20.00           C
ATOM     80  CA  SER A  80      -0.799  -2.338  18.907  1.00 20.00           C
ATOM     81  CA  PRO A  81      -3.345   0.375  18.135  1.00 20.00           C
ATOM     82  CA  ASP A  82      -0.797   3.087  17.363  1.00 20.00           C
ATOM     83  CA  THR A  83       3.000   3.223  17.325  1.00 20.00           C
ATOM     84  CA  ILE A  84       4.500   5.576  14.701  1.00 20.00           C
ATOM     85  CA  PHE A  85       6.000   7.751  17.474  1.00 20.00           C
ATOM     86  CA  TYR A  86       7.500   4.643  19.134  1.00 20.00           C
ATOM     87  CA  ILE A  87       9.000   3.547  15.785  1.00 20.00           C
ATOM     88  CA  GLU A  88      10.500   7.036  15.288  1.00 20.00           C
ATOM     89  CA  THR A  89      12.000   6.920  18.810  1.00 20.00           C
ATOM     90  CA  ILE A  90      13.500   3.471  18.084  1.00 20.00           C
ATOM     91  CA  TYR A  91      15.000   4.785  14.814  1.00 20.00           C
ATOM     92  CA  ALA A  92      16.500   7.777  16.675  1.00 20.00           C
ATOM     93  CA  PHE A  93      18.000   5.424  19.299  1.00 20.00           C
ATOM     94  CA  TYR A  94      19.500   3.249  16.526  1.00 20.00           C
ATOM     95  CA  MET A  95      21.000   6.357  14.866  1.00 20.00           C
ATOM     96  CA  ILE A  96      22.500   7.453  18.215  1.00 20.00           C
ATOM     97  CA  ARG A  97      24.000   3.964  18.712  1.00 20.00           C
ATOM     98  CA  ASN A  98      26.901   3.826  16.291  1.00 20.00           C
ATOM     99  CA  SER A  99      28.251   3.611  12.790  1.00 20.00           C
ATOM    100  CA  ASN A 100      27.765   3.397   9.056  1.00 20.00           C
ATOM    101  CA  ALA A 101      25.000   3.243   6.465  1.00 20.00           C
ATOM    102  CA  PHE A 102      23.500  -0.122   7.512  1.00 20.00           C
ATOM    103  CA  GLU A 103      22.000   1.494  10.644  1.00 20.00           C
ATOM    104  CA  ILE A 104      20.500   4.297   8.509  1.00 20.00           C
ATOM    105  CA  MET A 105      19.000   1.708   6.119  1.00 20.00           C
ATOM    106  CA  ALA A 106      17.500  -0.196   9.084  1.00 20.00           C
ATOM    107  CA  ALA A 107      16.000   3.055  10.444  1.00 20.00           C
ATOM    108  CA  LYS A 108      14.500   3.830   7.006  1.00 20.00           C
ATOM    109  CA  GLN A 109      13.000   0.310   6.840  1.00 20.00           C
ATOM    110  CA  GLN A 110      11.500   0.757  10.335  1.00 20.00           C
ATOM    111  CA  ALA A 111      10.000   4.122   9.288  1.00 20.00           C
ATOM    112  CA  LEU A 112       8.500   2.506   6.156  1.00 20.00           C
ATOM    113  CA  LEU A 113       7.000  -0.297   8.291  1.00 20.00           C
ATOM    114  CA  TYR A 114       5.500   2.292  10.681  1.00 20.00           C
ATOM    115  CA  MET A 115       4.000   4.196   7.716  1.00 20.00           C
ATOM    116  CA  LYS A 116       2.500   0.945   6.356  1.00 20.00           C
ATOM    117  CA  GLU A 117       1.000   0.170   9.794  1.00 20.00           C
ATOM    118  CA  PRO A 118      -1.990  -1.993   8.887  1.00 20.00           C
ATOM    119  CA  ASN A 119      -4.158   1.030   8.113  1.00 20.00           C
ATOM    120  CA  GLY A 120      -7.263  -0.382   6.438  1.00 20.00           C
ATOM    121  CA  PRO A 121      -6.098  -0.737   2.838  1.00 20.00           C
ATOM    122  CA  ASN A 122      -2.568  -1.834   3.713  1.00 20.00           C
ATOM    123  CA  ALA A 123       0.000  -0.957   1.091  1.00 20.00           C
ATOM    124  CA  ALA A 124       1.500  -1.893  -2.306  1.00 20.00           C
ATOM    125  CA  PHE A 125       3.000   1.615  -2.638  1.00 20.00           C
ATOM    126  CA  ALA A 126       4.500   1.333   0.875  1.00 20.00           C
ATOM    127  CA  ILE A 127       6.000  -2.078  -0.013  1.00 20.00           C
ATOM    128  CA  ALA A 128       7.500  -0.611  -3.217  1.00 20.00           C
ATOM    129  CA  LEU A 129       9.000   2.290  -1.217  1.00 20.00           C
ATOM    130  CA  THR A 130      10.500  -0.184   1.293  1.00 20.00           C
ATOM    131  CA  ALA A 131      12.000  -2.226  -1.579  1.00 20.00           C
ATOM    132  CA  LEU A 132      13.500   0.957  -3.091  1.00 20.00           C
ATOM    133  CA  ALA A 133      15.000   1.893   0.306  1.00 20.00           C
ATOM    134  CA  MET A 134      16.500  -1.615   0.638  1.00 20.00           C
ATOM    135  CA  GLU A 135      18.000  -1.333  -2.875  1.00 20.00           C
ATOM    136  CA  PHE A 136      19.500   2.078  -1.987  1.00 20.00           C
ATOM    137  CA  GLU A 137      21.000   0.611   1.217  1.00 20.00           C
ATOM    138  CA  ARG A 138      22.500  -2.290  -0.783  1.00 20.00           C
ATOM    139  CA  MET A 139      24.000   0.184  -3.293  1.00 20.00           C
ATOM    140  CA  ALA A 140      25.500   2.226  -0.421  1.00 20.00           C
ATOM    141  CA  SER A 141      29.277   2.286  -0.832  1.00 20.00           C
ATOM    142  CA  ASP A 142      31.638   2.716  -3.777  1.00 20.00           C
ATOM    143  CA  SER A 143      29.727   3.190  -7.027  1.00 20.00           C
ATOM    144  CA  LYS A 144      26.000   3.297  -7.759  1.00 20.00           C
ATOM    145  CA  TYR A 145      24.500   6.775  -8.322  1.00 20.00           C
ATOM    146  CA  GLN A 146      23.000   5.617 -11.650  1.00 20.00           C
ATOM    147  CA  LEU A 147      21.500   2.541  -9.932  1.00 20.00           C
ATOM    148  CA  ARG A 148      20.000   4.767  -7.200  1.00 20.00           C
ATOM    149  CA  PHE A 149      18.500   7.071  -9.867  1.00 20.00           C
ATOM    150  CA  THR A 150      17.000   4.044 -11.672  1.00 20.00           C
ATOM    151  CA  LEU A 151      15.500   2.792  -8.379  1.00 20.00           C
ATOM    152  CA  ALA A 152      14.000   6.253  -7.717  1.00 20.00           C
ATOM    153  CA  GLU A 153      12.500   6.303 -11.241  1.00 20.00           C
ATOM    154  CA  ARG A 154      11.000   2.825 -10.678  1.00 20.00           C
ATOM    155  CA  VAL A 155       9.500   3.983  -7.350  1.00 20.00           C
ATOM    156  CA  ALA A 156       8.000   7.059  -9.068  1.00 20.00           C
ATOM    157  CA  ALA A 157       6.500   4.833 -11.800  1.00 20.00           C
ATOM    158  CA  ILE A 158       5.000   2.529  -9.133  1.00 20.00           C
ATOM    159  CA  PHE A 159       3.500   5.556  -7.328  1.00 20.00           C
ATOM    160  CA  MET A 160       2.000   6.808 -10.621  1.00 20.00           C
ATOM    161  CA  ALA A 161       0.500   3.347 -11.283  1.00 20.00           C
ATOM    162  CA  SER A 162      -0.708   7.982 -10.530  1.00 20.00           C
ATOM    163  CA  GLY A 163      -0.919  12.235  -9.808  1.00 20.00           C
ATOM    164  CA  PRO A 164      -1.430  16.292  -9.058  1.00 20.00           C
ATOM    165  CA  VAL A 165       0.000  20.243  -9.065  1.00 20.00           C
ATOM    166  CA  TYR A 166       1.500  16.878 -10.112  1.00 20.00           C
ATOM    167  CA  LEU A 167       3.000  18.494 -13.244  1.00 20.00           C
ATOM    168  CA  LEU A 168       4.500  21.297 -11.109  1.00 20.00           C
ATOM    169  CA  VAL A 169       6.000  18.708  -8.719  1.00 20.00           C
ATOM    170  CA  LEU A 170       7.500  16.804 -11.684  1.00 20.00           C
ATOM    171  CA  ALA A 171       9.000  20.055 -13.044  1.00 20.00           C
ATOM    172  CA  ARG A 172      10.500  20.830  -9.606  1.00 20.00           C
ATOM    173  CA  LYS A 173      12.000  17.310  -9.440  1.00 20.00           C
ATOM    174  CA  ALA A 174      13.500  17.757 -12.935  1.00 20.00           C
ATOM    175  CA  TYR A 175      15.000  21.122 -11.888  1.00 20.00           C
ATOM    176  CA  LYS A 176      16.500  19.506  -8.756  1.00 20.00           C
ATOM    177  CA  ALA A 177      18.000  16.703 -10.891  1.00 20.00           C
TER
END
