test "a weight is 1 unless it's given" {
  cluster = parse("db-1.east=3,db-2")
  expect cluster.voters
    == [Voter { name: "db-1.east", weight: 3 }, Voter { name: "db-2", weight: 1 }]
  expect cluster.find("db-2") == 1
  expect cluster.find("db-3") is none
}

expect parse(each("", "a,,b", "a,", "-", "A", "a b", "=1")) fails :bad_name
expect parse(each("a=", "a=0", "a=-1", "a=1000001", "a=1=1")) fails :bad_weight
expect parse("a,b,a=2") fails :repeated_name
expect parse("a,b,c,d,e,f,g,h,i,j,k,l,m,n,o,p").voters.size == 16
expect parse("a,b,c,d,e,f,g,h,i,j,k,l,m,n,o,p,q") fails :too_many_nodes
