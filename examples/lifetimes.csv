kind,percent,lifetime
cache,100,forever
request,90,10ms
request,10,500ms
upload,70,20ms
upload,30,400ms
