bib,name,gender,age,wave,team
1,Ada Okafor,F,34,A,Harriers
2,Ben Silva,M,41,A,Harriers
3,"Chen, Mei",F,29,A,Bakers
4,Dev Patel,M,17,B,Bakers
5,Eva Novák,F,62,B,Harriers
6,Finn Byrne,M,45,B,Owls
7,Gil Moreau,X,,B,Owls
8,Hana Sato,F,38,A,
9,Ivo Kovač,M,52,B,
10,Jo Lind,F,44,B,
11,Kit Shaw,M,23,A,Bakers
