id,kind,owner,address,outline
Mill Lane,lane,,,"POLYGON ((0 30, 120 30, 120 40, 0 40, 0 30))"
1,lot,Ada Finch,1 Mill Lane,"POLYGON ((0 40, 30 40, 30 70, 0 70, 0 40))"
2,lot,Ben Okafor,3 Mill Lane,"POLYGON ((30 40, 60 40, 60 70, 30 70, 30 40))"
3,lot,Cora Lind,5 Mill Lane,"POLYGON ((60 40, 90 40, 90 70, 60 70, 60 40))"
4,lot,Dev Rao,7 Mill Lane,"POLYGON ((90 40, 120 40, 120 70, 90 70, 90 40))"
5,lot,Elsa Marsh,2 Mill Lane,"POLYGON ((0 0, 40 0, 40 30, 0 30, 0 0))"
6,lot,Finn Doyle,4 Mill Lane,"POLYGON ((40 0, 80 0, 80 30, 40 30, 40 0))"
7,lot,Gita Shah,6 Mill Lane,"POLYGON ((80 0, 120 0, 120 30, 80 30, 80 0))"
8,lot,Hugo Brandt,Orchard House,"POLYGON ((0 -30, 40 -30, 40 0, 0 0, 0 -30))"
9,lot,Elsa Marsh,2 Mill Lane,"POLYGON ((40 -30, 55 -30, 60 0, 40 0, 40 -30))"
10,lot,Ines Costa,The Old Forge,"POLYGON ((55 -30, 80 -30, 80 0, 60 0, 55 -30))"
11,lot,Gita Shah,6 Mill Lane,"POLYGON ((80 -30, 120 -30, 120 0, 80 0, 80 -30), (100 -20, 110 -20, 110 -10, 100 -10, 100 -20))"
12,lot,Upton Water Board,PO Box 9,"POLYGON ((100 -20, 110 -20, 110 -10, 100 -10, 100 -20))"
