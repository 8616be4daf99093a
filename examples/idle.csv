duration,bytes,kind
1s,60MiB,cache
4s,400MiB,request
600ms,540MiB,upload
10400ms,0,
