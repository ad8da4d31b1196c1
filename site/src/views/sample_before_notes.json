{"dance":{"program":{"association":"Club San Miguel","starts_at":780,"acts":[{"id":0,"title":{"spanish":"Los himnos","english":"The anthems"},"minutes":10,"breaks":0},{"id":1,"title":{"spanish":"El ballet folklórico","english":"The folk dancers"},"minutes":25,"breaks":0},{"id":2,"title":{"spanish":"La cena con mariachi","english":"Dinner and mariachi"},"minutes":50,"breaks":0},{"id":3,"title":{"spanish":"La coronación de la reina","english":"The queen's coronation"},"minutes":30,"breaks":0},{"id":4,"title":{"spanish":"La gran rifa","english":"The grand raffle"},"minutes":20,"breaks":0},{"id":5,"title":{"spanish":"El baile con la banda","english":"Dancing with the band"},"minutes":120,"breaks":0}],"next_id":6},"sponsors":[[0,{"name":"Familia Ortega Luna","gifts":[{"what":{"spanish":"el salón","english":"the hall"}}],"presence":"here"}],[1,{"name":"Maestra Xóchitl Ibarra","gifts":[{"what":{"spanish":"los trajes","english":"the costumes"},"act":1}],"presence":"here"}],[2,{"name":"Don Chuy y doña Lupe","gifts":[{"what":{"spanish":"la birria","english":"the birria"},"act":2}],"presence":"here"}],[3,{"name":"Carnicería El Torito","gifts":[{"what":{"spanish":"la birria","english":"the birria"},"act":2}],"presence":"here"}],[4,{"name":"Los hermanos Bañuelos","gifts":[{"what":{"spanish":"el mariachi","english":"the mariachi"},"act":2}],"presence":"expected"}],[5,{"name":"Florería Azucena","gifts":[{"what":{"spanish":"las flores","english":"the flowers"},"act":3}],"presence":"here"}],[6,{"name":"Familia de la Torre","gifts":[{"what":{"spanish":"las flores","english":"the flowers"},"act":3}],"presence":"expected"}],[7,{"gifts":[{"what":{"spanish":"la corona","english":"the crown"},"act":3}],"presence":"expected"}],[8,{"name":"Kevin & Itzel O'Brien","gifts":[{"what":{"spanish":"los premios","english":"the prizes"},"act":4}],"presence":"here"}],[9,{"name":"Familia Núñez Peña","gifts":[{"what":{"spanish":"la banda","english":"the band"},"act":5}],"presence":"here"}],[10,{"name":"Taller Argüelles","gifts":[{"what":{"spanish":"la banda","english":"the band"},"act":5}],"presence":"expected"}],[11,{"name":"Panadería La Espiga","gifts":[{"what":{"spanish":"el pan dulce","english":"the sweet bread"}}],"presence":"here"}],[12,{"name":"Dr. Efraín Quiñones","gifts":[{"what":{"spanish":"las bebidas","english":"the drinks"}}],"presence":"expected"}],[13,{"name":"Las primas Robles","gifts":[{"what":{"spanish":"los adornos","english":"the decorations"}}],"presence":"here"}],[14,{"name":"Familia Villagrana","gifts":[{"what":{"spanish":"las banderas","english":"the flags"},"act":1}],"presence":"expected"}],[15,{"name":"Doña Cuca Saldívar","gifts":[{"what":{"spanish":"la banda","english":"the band"},"act":5}],"leaves_at":825,"presence":"here"}]],"readings":[{"card":{"occasion":{"before_act":0},"sponsors":[0,11]},"at":780},{"card":{"occasion":{"before_act":1},"sponsors":[1,13]},"at":790}],"next_id":16},"is_sample":true}
