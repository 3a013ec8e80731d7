La noche en que cerraron el transbordador, Amalia Ferrer bajó al muelle con la llave de la taquilla en el bolsillo. Treinta y un años había vendido pasajes para la isla sin cruzar ni una sola vez. Debajo de las tablas, la resaca arrastraba los guijarros como quien cuenta monedas.

Su madre se lo había advertido de niña: la ola avisa, la resaca no. Lo decía del mar, pero también de los hombres, de las cartas con sello extranjero y de ciertas canciones.

En el último banco dormía Bruno, el piloto, con la gorra sobre la cara. La tripulación había brindado por el barco hasta el amanecer, y a él todavía le duraba la resaca.

—¿Vienes a despedirte? —preguntó sin moverse. —Vengo a devolver la llave —dijo ella—, pero ya no queda nadie a quien dársela.

Bruno se incorporó y miró el agua. La marea estaba alta, y el viejo barco tiraba de sus amarras con paciencia de mula. Quedaba gasóleo para un viaje, dijo, quizá para dos, si salían antes de que la resaca cerrara la boca del puerto.

Amalia pensó en Julián, que se había marchado a la isla un martes, con billete de ida y vuelta. Ella misma se lo había vendido. El dolor pasó pronto, como pasan las olas. Lo que quedó fue la resaca, que cada tarde le tiraba de los tobillos a la hora del último barco.

—Yo no tengo billete —dijo.

—Conozco a la taquillera —dijo Bruno.

Así que abrió la taquilla por última vez, encendió la lámpara y se vendió un pasaje. Contó el cambio dos veces. Se deseó buen viaje, porque era la costumbre, y le sorprendió lo poco convincente que sonaba.

Cruzaron sin luces. Bruno le iba nombrando las corrientes y las resacas del estrecho como si fueran primas suyas: la Viuda, la Perezosa, la que se llevó el piano del cónsul. A mitad de camino el pueblo ya cabía entero en un ojo de buey, y Amalia vio que se había dejado la lámpara encendida.

La isla resultó ser un muelle, un banco y una taquilla igual que la suya. También allí ardía una lámpara. Dentro, un hombre de pelo blanco ordenaba talonarios que ya no servían para nada, y en la pared, a la altura de los ojos, tenía clavada la mitad de un billete.

—¿Qué te trae por aquí? —preguntó Julián, cuando pudo.

—La resaca —dijo Amalia, y dejó la llave sobre el mostrador.
