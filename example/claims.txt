457c769f-39d8-4441-99c0-e5bdbcfbc85b
37ce91cb-de1f-41b0-aa6b-44f130436dd7
29fe69bd-9e8c-4ba6-a07d-1dec25b1b087
3b6aa1e6-8d68-4728-b610-fb1c7fd92
efe26c07-ff0d-41d7-9b0b-33777738a5c6
