{greeting},
Thank you for another year as {a member|members}.
{if dues}
Our books show that {names} still {owes|owe} {all dues}.
{end}
