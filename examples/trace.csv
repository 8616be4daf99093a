duration,bytes,kind
1s,60MiB,cache
4s,400MiB,request
600ms,540MiB,upload
5s,500MiB,request
400ms,600MiB,request
5s,500MiB,request
