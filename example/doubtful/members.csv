First,Last,Street,Unit,City,State,ZIP,Separate,Dues
Ann,Lee,1 Elm St,4B,Salem,OR,97301,,
Bob,Lee,1 Elm St,4-B,Salem,OR,97301,,
Di,Fox,2 Elm St,,Salem,OR,97301,,
Ed,Kim,2 Elm St,,Salem,OR,97301,,
Flo,Orr,2 Elm St,,Salem,OR,97301,,
