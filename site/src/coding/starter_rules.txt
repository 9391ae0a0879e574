# Vowels count only at the start.
A, E, I, O, U, Y = silent
A-, E-, I-, O-, U- = A
Y- = Y or A
-EAUX = silent

# Letters that come and go
H = silent
H- = H or A
GH = silent or G or F
GH- = G
KN- = N or KN
WR- = R
-MB = M
MPS = MS

# Hard or soft
C, CC, CK, Q = K
CE, CI, CY = S or K
CH = K or SH
GE, GI = G or J
DG = J
J = J or silent
J- = J or Y
QU = K or KV
X = KS

# Hissing sounds
SH, TCH, TSCH, CZ = SH
SCH = SH or S or SK
SZ, SZCZ = SH or S
Z, ZZ, TZ, TS = S or TS
-CKI, -CKY = TSK or K

# F, V and W
PH = F
PF = F or P
V = V or F
W = V
AW, EW, OW = V or silent
AW-, EW-, OW- = A or AV

# D and T
DT, TH, TTH = T
-D = D or T

# Doubled letters sound once.
BB = B
DD = D
FF = F
GG = G
KK = K
LL = L
MM = M
NN = N
PP = P
RR = R
SS = S
TT = T

# AULT may be sounded, and no name is all silent.
-AULT = silent or LT
AULT- = ALT
EAUX- = A or AKS
