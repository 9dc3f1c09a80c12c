kind,word,abbreviation
street,Alley,ALY
street,Avenue,AVE
street,Av,AVE
street,Boulevard,BLVD
street,Circle,CIR
street,Court,CT
street,Crescent,CRES
street,Drive,DR
street,Highway,HWY
street,Lane,LN
street,Parkway,PKWY
street,Place,PL
street,Plaza,PLZ
street,Road,RD
street,Square,SQ
street,Street,ST
street,Str,ST
street,Terrace,TER
street,Trail,TRL
street,Turnpike,TPKE
street,Way,WAY
direction,North,N
direction,South,S
direction,East,E
direction,West,W
direction,Northeast,NE
direction,Northwest,NW
direction,Southeast,SE
direction,Southwest,SW
name,Fort,FT
name,Highway,HWY
name,Mount,MT
name,Route,RTE
name,Saint,ST
unit,Apartment,APT
unit,Building,BLDG
unit,Department,DEPT
unit,Flat,FLAT
unit,Floor,FL
unit,Lot,LOT
unit,Room,RM
unit,Suite,STE
unit,Trailer,TRLR
unit,Unit,UNIT
state,Alabama,AL
state,Alaska,AK
state,Arizona,AZ
state,Arkansas,AR
state,California,CA
state,Colorado,CO
state,Connecticut,CT
state,Delaware,DE
state,District of Columbia,DC
state,Florida,FL
state,Georgia,GA
state,Hawaii,HI
state,Idaho,ID
state,Illinois,IL
state,Indiana,IN
state,Iowa,IA
state,Kansas,KS
state,Kentucky,KY
state,Louisiana,LA
state,Maine,ME
state,Maryland,MD
state,Massachusetts,MA
state,Michigan,MI
state,Minnesota,MN
state,Mississippi,MS
state,Missouri,MO
state,Montana,MT
state,Nebraska,NE
state,Nevada,NV
state,New Hampshire,NH
state,New Jersey,NJ
state,New Mexico,NM
state,New York,NY
state,North Carolina,NC
state,North Dakota,ND
state,Ohio,OH
state,Oklahoma,OK
state,Oregon,OR
state,Pennsylvania,PA
state,Puerto Rico,PR
state,Rhode Island,RI
state,South Carolina,SC
state,South Dakota,SD
state,Tennessee,TN
state,Texas,TX
state,Utah,UT
state,Vermont,VT
state,Virginia,VA
state,Washington,WA
state,West Virginia,WV
state,Wisconsin,WI
state,Wyoming,WY
country,United States,USA
country,United States of America,USA
country,US,USA
