Title,First name,Last name,Nickname,Greeting,Street,Unit,City,State,ZIP,Separate,Number,Dues,Level
Mr.,Robert,Hale,Bob,,12 North Main Street,,Springfield,Illinois,62704,,101,$20,
Mrs.,Irene,Hale,,,12 N. Main St.,,Springfield,IL,62704-1180,,102,,
,June,Hale,,informal,12 N Main St,,Springfield,IL,62704,yes,103,,
Dr.,Priya,Nair,,informal,"400 Lake Avenue, Apartment 2",,Springfield,IL,62702,,104,,patron
,Tomás,Ortega,Tom,informal,400 Lake Ave,2,Springfield,IL,62702,,105,,
Ms.,Wen,Zhao,,,400 Lake Ave,Apt 3,Springfield,IL,62702,,106,$35,
,Sam,Okafor,,,7 Mill Road,,Chatham,IL,,,107,,
Mr.,Leo,Brandt,,,88 Court Street,,Chatham,IL,62629,,,,
,Ada,Moss,,,5 Fern Lane,,Chatham,IL,62629,,109,$20,
,Eli,Moss,,,5 Fern Ln,,Chatham,IL,62629,,110,$20,
,Kit,Moss,,,5 Fern Ln,,Chatham,IL,62629,,111,,
,Wen,Zhao,,,400 Lake Avenue #3,,Springfield,IL,62702,,106,$35,
