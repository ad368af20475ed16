BD69FE298C9EA64BA07D1DEC25B1B087
9F767C45D839414499C0E5BDBCFBC85B
F17FD374EA363F41953223A63841460D
076CE2EF0DFFD7419B0B33777738A5C6
9F767C45D839414499C0E5BDBCFBC85B
