# Seven Rooms Remembered
A terminal game about a palace where only the rooms that you remember stay fixed.

    stet build -o tmp/seven-rooms
    tmp/seven-rooms
