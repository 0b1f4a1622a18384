from,to,days
Rotterdam,Houston,16
Rotterdam,Bonny,14
Rotterdam,Ras Tanura,21
Houston,Bonny,20
Houston,Ras Tanura,31
Bonny,Ras Tanura,24
