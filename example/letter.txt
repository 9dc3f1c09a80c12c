Springfield Garden Society
January 6, 2027

{address}

{greeting},

Thank you for another year as {a member|members} of the Society. Your membership {number is|numbers are} {all number}.

Our annual meeting is on March 3. If you can't come, please send back the {count} {ballot|ballots} in this envelope.
{each}
{enclose Ballot, 1 sheet}
{end}

{if dues}
Our books show that {this membership has|these memberships have} not been renewed:
{each}
    {names}: {dues}
{end}
{enclose Renewal form, 2 sheets}
{else}
Your {membership is|memberships are} paid up for the year.
{end}

{if level = patron}
Our special thanks go to {names}, {who is a patron|who are patrons} of the Society. We hope that you enjoy the calendar.
{enclose Calendar, 7 sheets, flat}
{end}

Yours sincerely,


Margaret Finch, Secretary
