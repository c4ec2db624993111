{"room":{"length":610,"width":730,"wall_height":190,"peak_rise":130,"beam_rise":70,"rolls_to":"south","overrun":20},"telescopes":[{"id":4,"name":"Yak","x":140,"y":150,"pier_height":150,"tube_length":181,"tube_width":41,"parking":"east_west"},{"id":1,"name":"Crane","x":480,"y":560,"pier_height":171,"tube_length":133,"tube_width":11,"parking":"upright"},{"id":2,"name":"Bharal","x":330,"y":70,"pier_height":185,"tube_length":141,"tube_width":7,"parking":"north_south"},{"id":7,"name":"Vole","x":90,"y":600,"pier_height":205,"tube_length":31,"tube_width":17,"parking":"north_south"}],"skyline":{"heights":[21.0,27.0,18.0,11.0,7.0,10.0,16.0,9.0,5.0,8.0,13.0,9.0,15.0,24.0,17.0,25.0]}}
