{"room":{"length":800,"width":540,"wall_height":200,"peak_rise":110,"beam_rise":40,"rolls_to":"east","overrun":50},"telescopes":[{"stet_version":2,"id":0,"name":"Ibex","x":420,"y":170,"pier_height":165,"tube_length":120,"tube_width":30,"parking":"north","dew_shield":30,"camera":10,"mount":"german","mount_height":45,"saddle":20,"counterweight":50,"tube_side":"east"},{"stet_version":2,"id":1,"name":"Snow Leopard","x":230,"y":330,"pier_height":180,"tube_length":200,"tube_width":50,"parking":"east","dew_shield":0,"camera":0,"mount":"fork","mount_height":0,"saddle":20,"counterweight":50,"tube_side":"east"},{"stet_version":2,"id":2,"name":"Kiang","x":560,"y":380,"pier_height":170,"tube_length":150,"tube_width":36,"parking":"east","dew_shield":0,"camera":0,"mount":"fork","mount_height":0,"saddle":20,"counterweight":50,"tube_side":"east"},{"stet_version":2,"id":3,"name":"Pika","x":660,"y":140,"pier_height":113,"tube_length":90,"tube_width":18,"parking":"north","dew_shield":0,"camera":0,"mount":"fork","mount_height":0,"saddle":20,"counterweight":50,"tube_side":"east"}],"skyline":{"heights":[21.0,27.0,18.0,11.0,7.0,10.0,16.0,9.0,5.0,8.0,13.0,9.0,15.0,24.0,17.0,25.0]},"latitude":32.8}
