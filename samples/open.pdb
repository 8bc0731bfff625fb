REMARK   1 A MADE-UP PROTEIN WITH ITS LID OPEN. THIS IS NOT EXPERIMENTAL DATA.
ATOM      1  CA  ILE A   1      22.396  -6.072  38.411  1.00 20.00           C
ATOM      2  CA  PHE A   2      25.428  -7.864  37.039  1.00 20.00           C
ATOM      3  CA  THR A   3      27.737  -5.957  39.371  1.00 20.00           C
ATOM      4  CA  LEU A   4      25.408  -6.901  42.381  1.00 20.00           C
ATOM      5  CA  LYS A   5      25.591 -10.551  41.232  1.00 20.00           C
ATOM      6  CA  LYS A   6      29.401 -10.440  41.012  1.00 20.00           C
ATOM      7  CA  ILE A   7      29.575  -8.955  44.521  1.00 20.00           C
ATOM      8  CA  GLU A   8      27.308 -11.749  45.847  1.00 20.00           C
ATOM      9  CA  PHE A   9      29.521 -14.340  44.200  1.00 20.00           C
ATOM     10  CA  LYS A  10      32.650 -12.729  45.815  1.00 20.00           C
ATOM     11  CA  ALA A  11      30.915 -12.693  49.256  1.00 20.00           C
ATOM     12  CA  ALA A  12      30.057 -16.501  48.807  1.00 20.00           C
ATOM     13  CA  LEU A  13      33.662 -17.257  47.873  1.00 20.00           C
ATOM     14  CA  LYS A  14      34.872 -15.316  51.032  1.00 20.00           C
ATOM     15  CA  ARG A  15      32.381 -17.331  53.176  1.00 20.00           C
ATOM     16  CA  ALA A  16      33.602 -20.652  51.689  1.00 20.00           C
ATOM     17  CA  THR A  17      37.358 -19.611  52.372  1.00 20.00           C
ATOM     18  CA  THR A  18      36.304 -18.689  55.901  1.00 20.00           C
ATOM     19  CA  SER A  19      38.321 -21.550  57.719  1.00 20.00           C
ATOM     20  CA  ASN A  20      40.141 -24.653  56.410  1.00 20.00           C
ATOM     21  CA  ASP A  21      40.355 -25.993  52.831  1.00 20.00           C
ATOM     22  CA  ALA A  22      39.223 -24.787  49.375  1.00 20.00           C
ATOM     23  CA  ARG A  23      41.465 -23.645  46.593  1.00 20.00           C
ATOM     24  CA  LEU A  24      39.346 -25.539  44.104  1.00 20.00           C
ATOM     25  CA  THR A  25      36.154 -23.959  45.421  1.00 20.00           C
ATOM     26  CA  LEU A  26      37.793 -20.478  45.155  1.00 20.00           C
ATOM     27  CA  VAL A  27      38.818 -21.223  41.574  1.00 20.00           C
ATOM     28  CA  GLU A  28      35.188 -22.331  40.739  1.00 20.00           C
ATOM     29  CA  GLU A  29      33.743 -19.170  42.325  1.00 20.00           C
ATOM     30  CA  VAL A  30      36.333 -17.014  40.276  1.00 20.00           C
ATOM     31  CA  MET A  31      35.268 -18.901  37.078  1.00 20.00           C
ATOM     32  CA  GLN A  32      31.547 -18.262  37.924  1.00 20.00           C
ATOM     33  CA  ILE A  33      32.250 -14.547  38.446  1.00 20.00           C
ATOM     34  CA  ILE A  34      34.097 -14.347  35.044  1.00 20.00           C
ATOM     35  CA  ALA A  35      31.131 -16.048  33.355  1.00 20.00           C
ATOM     36  CA  GLN A  36      28.806 -13.564  35.024  1.00 20.00           C
ATOM     37  CA  THR A  37      31.035 -10.670  33.780  1.00 20.00           C
ATOM     38  CA  GLU A  38      30.961 -12.045  30.272  1.00 20.00           C
ATOM     39  CA  GLN A  39      27.252 -12.332  30.319  1.00 20.00           C
ATOM     40  CA  GLY A  40      25.408 -13.215  27.001  1.00 20.00           C
ATOM     41  CA  GLY A  41      24.578  -9.700  25.815  1.00 20.00           C
ATOM     42  CA  GLY A  42      24.698 -10.335  22.100  1.00 20.00           C
ATOM     43  CA  GLY A  43      26.718 -13.551  22.251  1.00 20.00           C
ATOM     44  CA  ASP A  44      23.781 -15.668  20.734  1.00 20.00           C
ATOM     45  CA  LYS A  45      26.097 -18.104  18.905  1.00 20.00           C
ATOM     46  CA  LEU A  46      28.403 -18.354  21.983  1.00 20.00           C
ATOM     47  CA  ILE A  47      25.927 -20.801  23.626  1.00 20.00           C
ATOM     48  CA  ARG A  48      25.690 -22.844  20.445  1.00 20.00           C
ATOM     49  CA  MET A  49      29.558 -22.966  20.263  1.00 20.00           C
ATOM     50  CA  PHE A  50      29.620 -24.070  23.894  1.00 20.00           C
ATOM     51  CA  ALA A  51      27.060 -26.846  23.233  1.00 20.00           C
ATOM     52  CA  LEU A  52      29.066 -27.985  20.271  1.00 20.00           C
ATOM     53  CA  GLN A  53      32.300 -28.195  22.391  1.00 20.00           C
ATOM     54  CA  GLU A  54      30.381 -30.146  25.053  1.00 20.00           C
ATOM     55  CA  TYR A  55      29.190 -32.597  22.417  1.00 20.00           C
ATOM     56  CA  PHE A  56      32.692 -33.027  21.045  1.00 20.00           C
ATOM     57  CA  ALA A  57      33.969 -33.710  24.526  1.00 20.00           C
ATOM     58  CA  GLU A  58      31.172 -36.337  25.040  1.00 20.00           C
ATOM     59  CA  ALA A  59      32.206 -38.036  21.696  1.00 20.00           C
ATOM     60  CA  MET A  60      35.836 -38.055  22.833  1.00 20.00           C
ATOM     61  CA  LYS A  61      34.865 -39.622  26.135  1.00 20.00           C
ATOM     62  CA  ASN A  62      32.756 -42.390  24.496  1.00 20.00           C
ATOM     63  CA  SER A  63      31.193 -44.168  21.582  1.00 20.00           C
ATOM     64  CA  ASN A  64      27.862 -45.343  20.199  1.00 20.00           C
ATOM     65  CA  ALA A  65      25.906 -42.994  17.722  1.00 20.00           C
ATOM     66  CA  THR A  66      28.445 -40.300  18.803  1.00 20.00           C
ATOM     67  CA  TYR A  67      28.575 -39.031  15.227  1.00 20.00           C
ATOM     68  CA  ALA A  68      24.806 -39.034  14.990  1.00 20.00           C
ATOM     69  CA  VAL A  69      24.701 -36.958  18.317  1.00 20.00           C
ATOM     70  CA  VAL A  70      27.394 -34.476  16.905  1.00 20.00           C
ATOM     71  CA  LYS A  71      25.271 -34.066  13.723  1.00 20.00           C
ATOM     72  CA  LEU A  72      22.195 -33.437  15.794  1.00 20.00           C
ATOM     73  CA  MET A  73      23.995 -30.817  17.861  1.00 20.00           C
ATOM     74  CA  GLU A  74      25.314 -29.194  14.675  1.00 20.00           C
ATOM     75  CA  MET A  75      21.696 -29.063  13.352  1.00 20.00           C
ATOM     76  CA  ALA A  76      20.421 -27.535  16.478  1.00 20.00           C
ATOM     77  CA  GLU A  77      23.109 -24.788  16.379  1.00 20.00           C
ATOM     78  CA  GLU A  78      22.227 -24.058  12.883  1.00 20.00           C
ATOM     79  CA  MET A  79      18.511 -23.718  13.800  1.00 20.00           C
ATOM     85  CA  PHE A  85      11.054 -29.231  18.891  1.00 20.00           C
ATOM     86  CA  TYR A  86      13.939 -30.053  16.436  1.00 20.00           C
ATOM     87  CA  ILE A  87      16.433 -30.400  19.367  1.00 20.00           C
ATOM     88  CA  GLU A  88      13.895 -32.643  21.124  1.00 20.00           C
ATOM     89  CA  THR A  89      13.605 -34.726  18.019  1.00 20.00           C
ATOM     90  CA  ILE A  90      17.389 -34.906  17.724  1.00 20.00           C
ATOM     91  CA  TYR A  91      17.678 -36.083  21.411  1.00 20.00           C
ATOM     92  CA  ALA A  92      15.065 -38.687  20.768  1.00 20.00           C
ATOM     93  CA  PHE A  93      16.852 -40.013  17.756  1.00 20.00           C
ATOM     94  CA  TYR A  94      20.161 -40.161  19.803  1.00 20.00           C
ATOM     95  CA  MET A  95      18.393 -42.100  22.533  1.00 20.00           C
ATOM     96  CA  ILE A  96      16.992 -44.636  19.989  1.00 20.00           C
ATOM     97  CA  ARG A  97      20.516 -45.027  18.429  1.00 20.00           C
ATOM     98  CA  ASN A  98      22.380 -47.122  20.972  1.00 20.00           C
ATOM     99  CA  SER A  99      24.009 -47.559  24.388  1.00 20.00           C
ATOM    100  CA  ASN A 100      25.134 -46.209  27.602  1.00 20.00           C
ATOM    101  CA  ALA A 101      24.980 -43.077  29.680  1.00 20.00           C
ATOM    102  CA  PHE A 102      27.083 -40.892  27.540  1.00 20.00           C
ATOM    103  CA  GLU A 103      24.298 -40.634  24.884  1.00 20.00           C
ATOM    104  CA  ILE A 104      21.847 -39.702  27.655  1.00 20.00           C
ATOM    105  CA  MET A 105      24.356 -36.948  28.895  1.00 20.00           C
ATOM    106  CA  ALA A 106      24.663 -35.682  25.245  1.00 20.00           C
ATOM    107  CA  ALA A 107      20.775 -35.526  25.019  1.00 20.00           C
ATOM    108  CA  LYS A 108      20.498 -33.559  28.248  1.00 20.00           C
ATOM    109  CA  GLN A 109      23.186 -31.083  27.035  1.00 20.00           C
ATOM    110  CA  GLN A 110      21.292 -30.627  23.762  1.00 20.00           C
ATOM    111  CA  ALA A 111      18.050 -30.074  25.827  1.00 20.00           C
ATOM    112  CA  LEU A 112      19.872 -27.428  28.017  1.00 20.00           C
ATOM    113  CA  LEU A 113      21.232 -25.645  24.720  1.00 20.00           C
ATOM    114  CA  TYR A 114      17.704 -25.530  23.255  1.00 20.00           C
ATOM    115  CA  MET A 115      16.309 -24.080  26.525  1.00 20.00           C
ATOM    116  CA  LYS A 116      18.985 -21.421  26.567  1.00 20.00           C
ATOM    117  CA  GLU A 117      18.204 -20.613  22.893  1.00 20.00           C
ATOM    118  CA  PRO A 118      19.766 -17.133  23.309  1.00 20.00           C
ATOM    119  CA  ASN A 119      17.198 -16.420  26.113  1.00 20.00           C
ATOM    120  CA  GLY A 120      16.004 -13.276  24.414  1.00 20.00           C
ATOM    121  CA  PRO A 121      18.217 -11.202  26.800  1.00 20.00           C
ATOM    122  CA  ASN A 122      20.584 -13.597  28.335  1.00 20.00           C
ATOM    123  CA  ALA A 123      20.811 -14.496  32.012  1.00 20.00           C
ATOM    124  CA  ALA A 124      22.346 -12.665  34.863  1.00 20.00           C
ATOM    125  CA  PHE A 125      19.951 -14.401  37.283  1.00 20.00           C
ATOM    126  CA  ALA A 126      20.884 -17.723  35.774  1.00 20.00           C
ATOM    127  CA  ILE A 127      24.626 -16.959  36.267  1.00 20.00           C
ATOM    128  CA  ALA A 128      23.936 -15.886  39.966  1.00 20.00           C
ATOM    129  CA  LEU A 129      22.079 -19.071  40.515  1.00 20.00           C
ATOM    130  CA  THR A 130      24.942 -21.116  39.058  1.00 20.00           C
ATOM    131  CA  ALA A 131      27.484 -19.261  41.303  1.00 20.00           C
ATOM    132  CA  LEU A 132      25.330 -20.020  44.417  1.00 20.00           C
ATOM    133  CA  ALA A 133      25.201 -23.759  43.366  1.00 20.00           C
ATOM    134  CA  MET A 134      28.930 -23.706  42.983  1.00 20.00           C
ATOM    135  CA  GLU A 135      29.361 -22.138  46.366  1.00 20.00           C
ATOM    136  CA  PHE A 136      26.943 -24.763  47.982  1.00 20.00           C
ATOM    137  CA  GLU A 137      28.958 -27.514  46.335  1.00 20.00           C
ATOM    138  CA  ARG A 138      32.234 -26.086  47.681  1.00 20.00           C
ATOM    139  CA  MET A 139      30.806 -25.831  51.193  1.00 20.00           C
ATOM    140  CA  ALA A 140      29.508 -29.504  50.999  1.00 20.00           C
ATOM    141  CA  SER A 141      31.242 -31.477  53.762  1.00 20.00           C
ATOM    142  CA  ASP A 142      31.915 -30.757  57.432  1.00 20.00           C
ATOM    143  CA  SER A 143      30.650 -27.355  58.528  1.00 20.00           C
ATOM    144  CA  LYS A 144      28.905 -24.683  56.505  1.00 20.00           C
ATOM    145  CA  TYR A 145      25.140 -24.358  57.101  1.00 20.00           C
ATOM    146  CA  GLN A 146      25.451 -20.683  57.974  1.00 20.00           C
ATOM    147  CA  LEU A 147      27.395 -20.092  54.721  1.00 20.00           C
ATOM    148  CA  ARG A 148      24.804 -21.938  52.603  1.00 20.00           C
ATOM    149  CA  PHE A 149      22.151 -19.738  54.265  1.00 20.00           C
ATOM    150  CA  THR A 150      24.037 -16.650  53.471  1.00 20.00           C
ATOM    151  CA  LEU A 151      24.568 -17.814  49.842  1.00 20.00           C
ATOM    152  CA  ALA A 152      20.807 -18.367  49.553  1.00 20.00           C
ATOM    153  CA  GLU A 153      19.997 -14.945  50.931  1.00 20.00           C
ATOM    154  CA  ARG A 154      22.466 -13.465  48.419  1.00 20.00           C
ATOM    155  CA  VAL A 155      20.674 -15.411  45.543  1.00 20.00           C
ATOM    156  CA  ALA A 156      17.271 -14.227  46.773  1.00 20.00           C
ATOM    157  CA  ALA A 157      18.632 -10.547  46.813  1.00 20.00           C
ATOM    158  CA  ILE A 158      20.091 -10.909  43.359  1.00 20.00           C
ATOM    159  CA  PHE A 159      16.627 -12.264  42.090  1.00 20.00           C
ATOM    160  CA  MET A 160      14.835  -9.353  43.743  1.00 20.00           C
ATOM    161  CA  ALA A 161      17.177  -6.980  41.956  1.00 20.00           C
ATOM    162  CA  SER A 162      15.874  -8.732  38.791  1.00 20.00           C
ATOM    163  CA  GLY A 163      13.753 -10.968  36.508  1.00 20.00           C
ATOM    164  CA  PRO A 164      12.749 -13.707  34.002  1.00 20.00           C
ATOM    165  CA  VAL A 165      12.907 -17.494  34.820  1.00 20.00           C
ATOM    166  CA  TYR A 166      13.805 -15.657  38.041  1.00 20.00           C
ATOM    167  CA  LEU A 167      11.264 -17.796  40.004  1.00 20.00           C
ATOM    168  CA  LEU A 168      12.855 -20.957  38.397  1.00 20.00           C
ATOM    169  CA  VAL A 169      16.330 -19.855  39.334  1.00 20.00           C
ATOM    170  CA  LEU A 170      15.252 -19.123  42.921  1.00 20.00           C
ATOM    171  CA  ALA A 171      13.799 -22.630  43.141  1.00 20.00           C
ATOM    172  CA  ARG A 172      16.957 -24.128  41.726  1.00 20.00           C
ATOM    173  CA  LYS A 173      18.982 -22.201  44.469  1.00 20.00           C
ATOM    174  CA  ALA A 174      16.674 -23.478  47.094  1.00 20.00           C
ATOM    175  CA  TYR A 175      17.132 -27.079  45.896  1.00 20.00           C
ATOM    176  CA  LYS A 176      20.870 -26.673  45.919  1.00 20.00           C
ATOM    177  CA  ALA A 177      20.724 -25.247  49.507  1.00 20.00           C
TER
END
