reference,paid
BD69FE298C9EA64BA07D1DEC25B1B087,80.50
9F767C45D839414499C0E5BDBCFBC85B,96.00
=VOID,-12.50
