_start
swap(Vec<T>, Vec<T>)
memcpy
