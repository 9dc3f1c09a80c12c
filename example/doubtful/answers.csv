last_name,address,other_address,people,answer
Lee,"1 ELM ST # 4B, SALEM OR 97301","1 ELM ST # 4-B, SALEM OR 97301","Ann Lee (row 2), Bob Lee (row 3)",first
,"2 ELM ST, SALEM OR 97301",,"Di Fox (row 4), Ed Kim (row 5), Flo Orr (row 6)",apart
