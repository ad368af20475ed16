claim_id,patient,provider,billed
457c769f-39d8-4441-99c0-e5bdbcfbc85b,Ann Lee,"Northside, Inc.",120.00
37ce91cb-de1f-41b0-aa6b-44f130436dd7,Bob Ray,Mercy Clinic,45.00
29fe69bd-9e8c-4ba6-a07d-1dec25b1b087,Kim Roe,Mercy Clinic,80.50
,Joe Bloggs,"Northside, Inc.",12.00
efe26c07-ff0d-41d7-9b0b-33777738a5c6,Park, Sam,Mercy Clinic,64.00
