email,name,plan
ann@fine.example,Ann,
bo@busy.example,Bo,Basic
cy@busy.example,Cy,Gold
gone@fine.example,Di,Basic
ed@flaky.example,Ed,Gold
flo@fine.example,Flo,Basic
gus@fine.example,,Basic
ANN@Fine.example,Ann,Gold
