First,Last,Street,Unit,City,State,ZIP,Separate,Dues
Ann,Lee,12 North Main Street,,Salem,OR,97301,,$20
Bob,Lee,12 N. Main St.,,Salem,OR,97301,,
Cy,Ray,4 Oak Avenue,2,Salem,OR,97301,,$35
Di,Fox,7 Mill Road,,Salem,OR,,,
